// A number of whole things, such as boilers, boards or pence.
pub type Count = Int where it >= 0
