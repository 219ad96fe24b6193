# Writes have one order at every member, and a minority delivers none of its own. Try it with --log.
members ann bob cy dee eve
write ann x=1
write dee x=2
wait 100

partition ann bob
write ann x=3
write dee x=4
wait 500

heal
wait 500
write bob x=5
