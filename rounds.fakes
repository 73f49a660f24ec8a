// New rounds that have all but two of their versions behind them.
pub fn near_the_last_version() -> Rounds {
  var rounds = Rounds.new()
  rounds.newest = last_version - 2
  rounds.own.version = rounds.newest
  rounds
}
