// Where the directory's values come from.
import json { Json }
import sql { Row }

// A list of staff that an importer uploads.
pub type Roster = personnel | contractor
pub Roster is Json
pub Roster is Row
