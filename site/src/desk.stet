// The supervisor's desk: the survey and the decisions about it, which are saved in the browser.
import storage
import ./reading/survey { read_survey }
import ./sample/sample

live saved_sources = storage.slot("sources", sample.sources)
live saved_decisions = storage.slot("decisions", sample.first_decisions)

pub live loaded = read_survey(@saved_sources.value)
pub live reviews = @loaded.reviews(@saved_decisions.value)
