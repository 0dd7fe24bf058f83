import ./cycle { Window }
import ./sample_runs { monthly }

expect Standing.first(monthly, none, 7).regular.window(0) == Window { opens: 7, due: 47 }
