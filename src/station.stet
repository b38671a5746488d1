// All that the driver can see and do.
import ./protocol { Command }

pub port Station {
  // The sky's time, which never goes backward.
  now() -> Moment
  type_command(command: Command)

  // Looks at the terminal afresh, and says whether the driver has been given all that the console
  // has printed.
  is_quiet() -> Bool
  press_interrupt()
}
