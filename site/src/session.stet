// The drill as this browser has saved it. Every change to it goes through here.
import storage
import ./drill { Drill }

live saved = storage.slot("drill", Drill())

pub live drill = @saved.value
pub live rules = @drill.question.rules
