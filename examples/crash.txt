members ann bob cy
send ann hello
wait 20

# cy crashes halfway through a multicast, so only bob receives it.
crash cy during multicast reaching bob
send cy goodbye
