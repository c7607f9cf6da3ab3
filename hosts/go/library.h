#include "lib/borderpost.h"

// Each of these types is also a macro for itself, which cgo reports as "inconsistent definitions".
#undef borderpost_Text
#undef borderpost_TextList
#undef borderpost_FilingList
#undef borderpost_ShiftList
