import ./history { Entry }
import ./view { View }

test "a broken rule is reported in place of the all-clear" {
  entry = Entry { ms: 5, happening: :event(:installed(View { number: 2, members: ["ann"] })) }
  histories: List<History> = [History { name: "ann", entries: [entry], fate: :paused }]
  expect format(Outcome { histories, ms: 9, is_settled: false }, Audit(histories)) == """
    ann
          5 ms  view 2: ann
        at end  still paused

    still not settled at 9 ms
    BROKEN in view 2: ann installed a view without a majority of the last one

    """
}
