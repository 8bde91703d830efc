// The reasons for which `add` or `mount` is refused.

import ./forms { Tie }
import ./pattern { BadPattern }

pub data PatternProblem { pattern: Text, problem: BadPattern }

// Why routes weren't added.
pub type Refusal = bad_method(Text) | bad_pattern(PatternProblem) | name_taken(Text) | tie(Tie)
