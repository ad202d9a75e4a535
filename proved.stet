// Brings the driver and the simulator together, so that the claim at the top of bandprinter.stet is
// checked against the whole package.

import ./bandprinter
import ./simulator
