# Notes

## Open questions about the spec

- **Does an exposure's expected length include its readout?** Here it does, which is the stricter
  reading: the shutter time and the readout both have to end inside the window.
- **How late may the interrupt key be pressed?** An announcement of readout and the key can cross
  on the terminal. So the key is also withheld near the end of an exposure, and while anything that
  the console printed is unread. A console that reads out early, at the very instant of the key,
  could still get it, as could one whose driver is frozen between its last look and the key. Only
  the console itself could close that gap.
- **What language does the console speak?** The spec gives none, so README.md defines one.
- **Is part of a target worth having?** Here it is: a target gets as many exposures as fit, even if
  that's fewer than it asks for.

## Rules that must always hold

1. No image is spoiled by the interrupt key: it's never sent from the console's announcement of
   readout until its prompt returns.
2. A target is only credited with exposures that the console confirmed, each of them once.
3. No exposure starts unless its expected length fits the target's window, and the night.
4. No exposure starts under clouds, or before the console says that it's on the target.
5. Every moment of the run is accounted for, exactly once.
6. Stopping the driver doesn't cut a readout short.
