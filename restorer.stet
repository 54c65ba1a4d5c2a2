// Gives buffered sensor samples trustworthy times, by estimating each device's clock from the
// times at which its batches arrive.

import ./src/timeline
import ./src/counter
import ./src/line
import ./src/clock
import ./src/track
