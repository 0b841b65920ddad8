# The amplifier's banks, in the order of their channels.
bank A sockets=32
bank B sockets=32
bank C sockets=16

# The electrodes.
grid  G  rows=4 columns=8 first=bottom-left along=rows cables=16
grid  F  rows=4 columns=5 first=top-right along=columns snake=yes cables=10,10
strip AT contacts=6 cables=8
strip PT contacts=8 first=right cables=4
strip OF contacts=4

faulty G11 G23..24 AT6
unplugged PT/2

group Temporal AT PT G1..8
polarity contact-minus-average
