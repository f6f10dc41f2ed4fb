// How the writer keeps promises.stet: what holds of its sentences in every wording, before any is
// chosen. Only proofs use these, and the promises don't depend on what they say.
part of writer

// A message's opening has to be able to do without times, in case its lead is clean and an hour is
// missing.
spec fn can_open_untimed(form: Form, style: Style) -> Bool {
  form is :city or any wording in style.opening { not wording.has(:when) }
}

spec fn Context.are_true(self, sentences: [Sentence]) -> Bool {
  every sentence in sentences {
    every wording in sentence.wordings { @is_true(wording) }
  }
}

spec fn Context.are_essential(self, sentences: [Sentence]) -> Bool {
  every sentence in sentences {
    every wording in sentence.wordings { @is_essential(wording) }
  }
}

// These are all the alerts that the districts have, and no others.
spec fn Context.are_raised(self, raised: [Raised]) -> Bool {
  every alert in raised {
    @is_due(alert.rank) and alerts.is_raised(@districts, @thresholds(), @part_starts(), alert)
  }
    and every rank in 0..@given.alerts.size {
      if @is_due(rank) {
        any alert in raised { alert.rank == rank }
      }
    }
}

// The lead and each alert have a sentence, and are said by each of its wordings.
spec fn Context.has_headlines(self, sentences: [Sentence]) -> Bool {
  (missing_hours.is_all_missing(@districts) or any sentence in sentences {
    every wording in sentence.wordings { @is_lead(wording) }
  })
    and every rank in 0..@given.alerts.size {
      if @is_due(rank) {
        any sentence in sentences {
          every wording in sentence.wordings { @is_alert(wording, rank) }
        }
      }
    }
}

spec fn Context.names_headlines(self, sentences: [Sentence]) -> Bool {
  every band, step in @given.bands {
    if worst_air.is_worst(@districts, band) { always_names(sentences, step.name) }
  }
    and every rank, alert in @given.alerts {
      if @is_due(rank) { always_names(sentences, alert.name) }
    }
}

spec fn always_names(sentences: [Sentence], name: Str) -> Bool {
  any sentence in sentences {
    every wording in sentence.wordings { wording.contains(name) }
  }
}

spec fn Context.has_other_essentials(self, sentences: [Sentence]) -> Bool {
  (not missing_hours.has_gaps(@districts) or any sentence in sentences {
    every wording in sentence.wordings { @is_notice(wording) }
  })
    and every rank in 0..@given.alerts.size {
      if @is_due(rank) {
        any sentence in sentences {
          every wording in sentence.wordings { @is_advice(wording, rank) }
        }
      }
    }
    and (@style.opening.is_empty() or any sentence in sentences {
      every wording in sentence.wordings { @is_opening(wording) }
    })
    and (@style.closing.is_empty() or any sentence in sentences {
      every wording in sentence.wordings { @is_closing(wording) }
    })
}

proof fn keeps_truth(
  context: Context,
  required: [Sentence],
  headlines: [Sentence],
  details: [Sentence],
) {
  require context.are_essential(required), context.are_true(details)
  require context.has_headlines(required), context.has_other_essentials(required)
  require headlines.size <= required.size, required[..headlines.size] == headlines
  require context.has_headlines_in_full(headlines.map(sentence => sentence.wordings[0]))
  claim every told: List<Text> {
    if fitting.is_selection(told, required, headlines.size, details) {
      context.is_whole_truth(told) and context.puts_worst_first(told)
    }
  }
}
