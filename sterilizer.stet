// Groups instrument trays into sterilizer loads, for a tracking program in C.

import ./planner/request
