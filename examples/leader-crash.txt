# A sender crashes halfway through a multicast, and then the leader of the flush crashes too.
members ann bob cy dee eve
send bob hello
wait 30

# Only dee gets this message.
crash eve during multicast reaching dee
send eve last words

# ann leads the flush, and only cy hears her proposal.
crash ann during propose reaching cy
wait 600

join fay
wait 200
send cy welcome
