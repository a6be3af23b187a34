// Gives each possible sequence of random numbers in turn, as `number` counts up.
pub type Dice { pub number: Size }

pub Dice is Random {
  fn below(edit self, n: Int) -> Int {
    roll = @number % n
    @number /= n
    roll
  }

  fn bytes(self, _n: Int) -> List<u8> { panic("a shuffle doesn't use this") }
}
