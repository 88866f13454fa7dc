// A line that the player wrote can't be understood. The message says what would do.
pub data Unreadable { message: Text }
