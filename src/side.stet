// The two players. Red has the left end of the keyboard, and starts on the left of the ring.

pub table Side | title: Str {
  red          | "Red"
  blue         | "Blue"
}

pub fn Side.other(self) -> Side {
  if self is :red { :blue } else { :red }
}
