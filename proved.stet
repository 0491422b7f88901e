// Gathers the package's laws, which are the claims that no one function can make. Each subject has
// a file in laws/. This one keeps its name because Stet looks for a library's laws in proved.stet.

part laws/rejected_files, laws/two_values, laws/pages, laws/no_reading

import ./field { Width }
import ./frame { Frame }
import ./half_float { rounded }
import ./page { Page }
import ./placement { Placement }
import ./rules
import ./scaling { Scaling }
import ./signal { Refusal, Signal }
import ./syntax { SignalLine }
