// The game that's on the screen.
import locale
import time { Date }
import ./day { Day }

fn current_date() -> Date { locale.local_date(Clock.now()) else time.date(Clock.now()) }

pub var game = Day(current_date().day_number(), :sunny).start()
