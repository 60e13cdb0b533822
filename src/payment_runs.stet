// A payment run. Its file is saved apart, since that has whole account numbers.
import ./register { Stamp }

pub data Run { loaded: Stamp, line_count: Int }
