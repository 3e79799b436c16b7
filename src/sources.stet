// Where the directory's values come from.
import json { Json }
import sql { Row }

// A list of staff that an importer uploads.
pub type Roster = personnel | contractor
pub Roster is Json
pub Roster is Row

pub type Source = personnel | contractor | own_edit
pub Source is Json { own_edit as "self" }

pub table Roster.source(self) -> Source {
  :personnel  => :personnel
  :contractor => :contractor
}
