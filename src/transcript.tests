import ./history { Entry }
import ./node { Place }
import ./view { View }

test "a broken rule is reported in place of the all-clear" {
  entry = Entry { ms: 5, happening: :event(:installed(View { number: 2, members: ["ann"] })) }
  histories: List<History> = [History { name: "ann", entries: [entry], fate: :paused }]
  expect format(Outcome { histories, ms: 9, is_settled: false }, Audit(histories)) == """
    ann
          5 ms  view 2: ann
        at end  still paused

    still not settled at 9 ms
    BROKEN in view 2: ann installed a view without a majority of the last one

    """
}

test "what's in doubt follows an exclusion, or comes last but for what was never sent" {
  history = History {
    name: "ann",
    entries: [
      Entry { ms: 7, happening: :event(:excluded(View { number: 2, members: ["bob"] }, 0)) },
      Entry { ms: 7, happening: :in_doubt("a", :exclusion) },
      Entry { ms: 9, happening: :in_doubt("b", :stop) },
    ],
    unsent: ["c"],
    unreached_phase: :install,
  }

  expect format_history(history) == """
    ann
          7 ms  excluded, as the group has gone on to view 2
          7 ms    in doubt: a
        at end  never reached install, so it didn't crash
        at end  in doubt: b
        at end  never sent: c

    """
}

fn wrote(view_number: Size, number: Size, text: Str) -> Entry {
  place = Place { view_number, number }
  Entry { ms: 0, happening: :event(:delivered(Delivery { sender: "cy", text, place })) }
}

test "the log goes by the places' numbers, and hides no disagreement" {
  histories: List<History> = [
    History { name: "cy", entries: [wrote(10, 1, "d"), wrote(9, 10, "b")] },
    History { name: "ann", entries: [wrote(9, 2, "a"), wrote(9, 10, "c"), wrote(10, 1, "d")] },
  ]
  expect format_log(Outcome { histories, ms: 9, is_settled: true }, Audit {}).lines()[..4] == [
    "9.2 from cy, at ann: a",
    "9.10 from cy, at cy: b",
    "9.10 from cy, at ann: c",
    "10.1 from cy, at cy ann: d",
  ]
}
