// The library's header, as cgo needs it.
#include "lib/commuter.h"

// The header also defines these types' names as macros, which makes cgo report "inconsistent
// definitions" in a package of several files.
#undef commuter_BandList
#undef commuter_ChangeList
#undef commuter_FindingList
#undef commuter_LegList
#undef commuter_LineSlice
#undef commuter_OfferList
#undef commuter_RideStatementList
#undef commuter_StopList
#undef commuter_Str
#undef commuter_StretchList
#undef commuter_Text
#undef commuter_TextList
