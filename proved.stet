// Brings the public modules together, so that rankings.stet's claims about routes cover them all.

import ./drive
import ./rankings
import ./simulated_disk
