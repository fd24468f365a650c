[1a] sngags ni/_oM ma Ni pad+me hU~M/
zhes bzlas nas padma'i steng du [1b] phaT ces brjod/
