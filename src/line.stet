// A student's line of the list, and of the panel's sheet.
import format { Flat }
import sql { Row }
import ./dates { Day }
import ./ranks { Level, Rank }
import ./record { Record }
import ./rule { Rule }
import ./standing { Margin, Standing }
import ./verdict { Status }

pub data Line {
  id: Int,
  name: Text,
  rank: Text,
  status: Status,
  lacks: List<Text>,
  standing: Flat<Standing>,
}

pub Line is Row { id as "student_id" }

// The school's ranks, and the rules of those that have one.
pub data Ladder { ranks: Map<Level, Rank>, rules: Map<Level, Rule> }

pub fn Ladder.of(saved: [Rank]) -> Ladder {
  var ladder = Ladder { ranks: Map(), rules: Map() }
  for rank in saved {
    ladder.ranks[rank.level.value] = rank
    if rank.rule is some(text) { ladder.rules[rank.level.value] = rule.parse_saved(text) }
  }

  ladder
}

// Returns none if the student hadn't started.
pub fn Ladder.line_for(self, id: Int, record: Record, day: Day, margin: Margin) -> Line? {
  found = try verdict.judge(record, @rules, day, margin)
  rank = @ranks.get(found.standing.level) else panic("a foreign key keeps a student's rank")
  Line {
    id,
    name: record.student.name,
    rank: rank.name,
    status: found.status,
    lacks: found.lacks,
    standing: Flat(found.standing),
  }
}
