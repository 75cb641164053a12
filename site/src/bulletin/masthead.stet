import ../model/years { last_year, order_year }

pub view Masthead() {
  <header>
    <p class="series">
      <strong>"Service Parts Statistics"</strong>
      <span>"Statistical bulletin · Invented data"</span>
    </p>
    <div class="title">
      <div>
        <h1>"The last spare parts order"</h1>
        <p>
          "A boiler control board is being discontinued, and one last order has to cover ten years "
          "of promised repairs. Past sales can mislead, since the biggest batches of boilers are "
          "only now reaching the age when boards fail."
        </p>
      </div>
      <dl>
        <div><dt>"Part"</dt><dd>"CB-24 control board"</dd></div>
        <div><dt>"Repairs promised"</dt><dd>"{order_year} to {last_year}"</dd></div>
        <div><dt>"Next order"</dt><dd>"None"</dd></div>
      </dl>
    </div>
  </header>
}
