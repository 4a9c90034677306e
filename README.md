# Which Steps Count

A Stet package that judges a dated history against alternative series of steps, picks the series that finishes soonest, and gives the next step's window.
