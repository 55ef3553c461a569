// A line, the survey under it, and the clearance that it has to keep. All results come from these.
import ./line { Line }
import ./survey { Survey }
import ./units { Length }

// `usual_clearance` is the least that counts as clear, except over a roof with its own figure.
pub data Design { line: Line, survey: Survey, usual_clearance: Length }

pub fn Design.new(take line: Line, take survey: Survey, usual_clearance: Length) -> Design {
  Design { line, survey, usual_clearance }
}

// Returns the least clearance that counts as clear over a survey point's edge.
pub fn Design.needs(self, point: Size) -> Length { @survey.needs(point, @usual_clearance) }

// The designs are the same, but for where one pylon between the stations holds the rope.
pub spec fn Design.differs_only_at(self, other: Design, pylon: Int) -> Bool {
  @line.differs_only_at(other.line, pylon)
    and @survey == other.survey
    and @usual_clearance == other.usual_clearance
}
