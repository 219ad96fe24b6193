import ./history { Entry }
import ./view { View }

test "a broken rule is reported in place of the all-clear" {
  entry = Entry { ms: 5, happening: :event(:installed(View { number: 2, members: ["ann"] })) }
  histories: List<History> = [History { name: "ann", entries: [entry], fate: :paused }]
  expect format(Outcome { histories, ms: 9, is_settled: false }, Audit(histories)) == """
    ann
          5 ms  view 2: ann
        at end  still paused

    still not settled at 9 ms
    BROKEN in view 2: ann installed a view without a majority of the last one

    """
}

test "what's in doubt follows an exclusion, or comes last but for what was never sent" {
  history = History {
    name: "ann",
    entries: [
      Entry { ms: 7, happening: :event(:excluded(View { number: 2, members: ["bob"] })) },
      Entry { ms: 7, happening: :in_doubt("a") },
    ],
    in_doubt: ["b"],
    unsent: ["c"],
    unreached_phase: :install,
  }

  expect format_history(history) == """
    ann
          7 ms  excluded, as the group has gone on to view 2
          7 ms    in doubt: a
        at end  never reached install, so it didn't crash
        at end  in doubt: b
        at end  never sent: c

    """
}
