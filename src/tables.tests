import ./description

fn wire(text: Str) -> Wiring { wiring.connect(description.parse(text)) }

test "the channel table has a row for every socket" {
  wired = wire("""
    bank A sockets=3
    bank B sockets=3
    grid G rows=2 columns=2 first=bottom-left along=columns cables=2,3
    faulty G3
    """)

  expect channels(wired) == """
    channel,label,status,bank,socket,cable,pin,electrode,contact,row,column
    1,G1,good,A,1,G/1,1,G,1,2,1
    2,G2,good,A,2,G/1,2,G,2,1,1
    3,unused.3,empty,A,3,,,,,,
    4,G3,faulty,B,1,G/2,1,G,3,2,2
    5,G4,good,B,2,G/2,2,G,4,1,2
    6,unused.6,spare,B,3,G/2,3,,,,

    """
}
