// An inbreeding figure, held exactly.

// 100%. Two trees can draw a line of descent 14 links long. A figure is halved at each link on
// either side, and twice more where they meet, so none needs a unit smaller than this one.
pub const whole = 1 << 30

pub type Figure = Int where 0 <= it <= whole

// To one decimal place, with halves rounded up.
pub fn percent(figure: Figure) -> Text {
  tenths = (figure * 1000 + whole / 2) / whole
  "{tenths / 10}.{tenths % 10}%"
}

test percent {
  0              => "0.0%"
  whole / 256    => "0.4%"
  whole / 32     => "3.1%"
  whole / 16 - 1 => "6.2%"
  whole / 16     => "6.3%"
  whole / 16 * 5 => "31.3%"
  whole          => "100.0%"
}
