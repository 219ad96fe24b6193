# A minority is cut off. It installs nothing, and comes back as newcomers.
members ann bob cy dee eve
partition ann bob
send ann only the minority sees this
send cy only the majority sees this
wait 500

# ann has noticed by now, so this waits until she's back.
send ann back again
heal
