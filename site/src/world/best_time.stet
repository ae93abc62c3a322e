// The longest run that has been made, in the game's seconds. It outlasts any one game.

pub type BestTime { pub readonly seconds: Size }
  // It never goes down, whatever methods are added later.
  claim every method { @seconds >= old @seconds }

pub fn BestTime.new(seconds: Size) -> BestTime { BestTime { seconds } }

pub fn BestTime.count(edit self, run: Size) {
  claim @seconds >= run and (@seconds == run or @seconds == old @seconds)

  @seconds = max(@seconds, run)
}
