// The key under a chart, which also gives each mark's figure for the year in the spotlight.
import ../spotlight
import ./marks { Mark, Swatch }

pub view Key(children: view()) {
  <div class="key">
    <strong>{spotlight.year}</strong>
    <ul>children()</ul>
  </div>
}

// `amount` is none in a year that the mark doesn't cover.
pub view Entry(mark: Mark, label: Str, amount: Int?) {
  <li>
    <Swatch mark={mark}/>
    "{label} "
    <b>{amount?.with_commas() else "–"}</b>
  </li>
}

// The spotlight's item in a list that has one for each year from `start_year` on.
pub fn in_spotlight<T: Copy + Owned>(items: [T], start_year: Int) -> T? {
  items.get(spotlight.year - start_year)
}
