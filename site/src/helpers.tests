import ./counters { Span }

pub fn drive(minutes: Int) -> Span { Span { activity: :driving, minutes } }
pub fn load(minutes: Int) -> Span { Span { activity: :loading, minutes } }
pub fn pause(minutes: Int) -> Span { Span { activity: :pause, minutes } }
