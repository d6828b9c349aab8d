// A student's record, and the changes that can be made to it.
import json { Json }
import sql { Row }
import ./dates { Day }
import ./ranks { Level }

pub type Name = Text where not it.is_blank() and it.char_count() <= 200

// The student has held the rank `first_level` since `started_on`, unless they were promoted.
pub data Student is Json, Row { name: Name, born_on: Day, started_on: Day, first_level: Level }
