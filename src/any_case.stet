// What the cases of both kinds of report have, for the code that serves both.

import ./encounter { Encounter }
import ./outcome { Run }
import ./setup { Setup }
import ./units { Amount }

internal trait AnyCase<n>: Plain {
  point(self) -> [Amount; n] uses nothing
  encounter(self) -> Encounter uses nothing
  run(self) -> Run uses nothing

  // Whether the plain version gives this case's run.
  spec is_replayed(self, setup: Setup) -> Bool
}
