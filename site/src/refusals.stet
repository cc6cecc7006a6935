// Tells the person why something wasn't done.
import widgets/toasts
import ./rules/defects { max_defects, max_twist }
import ./rules/dirt { max_specks }
import ./rules/layout { Refusal }
import ./rules/notebook { max_rows }

pub type Reason = change(Refusal) | full_notebook

// A drag or a button can be refused many times over, but it only needs to be told once.
pub action explain(reason: Reason) {
  skip if running for reason

  toasts.show(match reason {
    :change(:too_many_defects) => "The face holds {max_defects} defects. Erase one to make room."
    :change(:too_twisted) => "A defect can twist by {max_twist} layers at most."
    :change(:too_many_specks) => "The face holds {max_specks} specks. Erase some to make room."
    :full_notebook => "The notebook holds {max_rows} rows. Remove one to make room."
  })

  await sleep(5s)
}
