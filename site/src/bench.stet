// The page's state: the dig that's on the workbench.
import ./samples { Sample }

pub var study = Sample.heron_fen.study()

pub live dig = @study.dig
pub live shelved = @dig.shelved()
