// The showing that "Can go on show" imagines, and how each object stands for it.
import ./desk
import ./rules/rest { Trial }
import ./rules/summary { summarize }

pub var trial = Trial {}

pub live summaries = Map.of(desk.register.items, it => {
  (Int(it.id), summarize(desk.register.lighting, it, @trial, desk.today))
})

pub fn set_trial(wanted: Trial) { @trial = wanted }
