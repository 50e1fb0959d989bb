// What's saved about a fall.

pub data Report {
  recorded: Moment,  // by the server's clock
  fell_at: Int,      // in milliseconds, by the robot's clock
}
