// The causes that are buried in the ramble, and what each is doing for an incident now.
import ./trim { Trim }

pub table Role | label: Str {
  in_use       | "in use"
  spare        | "spare"
  gone         | "gone"
}

pub data Cause { at: Int, role: Role }

pub fn possible_causes(trim: Trim, at: Int) -> List<Cause> {
  require trim.has(at)
  claim result.map(it => it.at) == trim.story.incidents[at].causes
  claim every cause in result { (cause.role == :gone) == not trim.has(cause.at) }
  claim every cause in result { (cause.role == :in_use) == (trim.cause_of(at) == cause.at) }

  trim.story.incidents[at].causes.map(cause => Cause { at: cause, role: role_of(trim, at, cause) })
}

fn role_of(trim: Trim, at: Int, cause: Int) -> Role {
  if not trim.has(cause) { return :gone }
  if trim.cause_of(at) == cause { :in_use } else { :spare }
}
