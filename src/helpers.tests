import ./rational { Rational }

pub fn exact(text: Str) -> Rational { Rational.parse(text) else panic("{text} isn't a number") }
