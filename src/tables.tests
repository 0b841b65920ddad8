import ./wiring { wire }

test "the channel table has a row for every socket" {
  wired = wire("""
    bank A sockets=3
    bank B sockets=3
    grid G rows=2 columns=2 first=bottom-left along=columns cables=2,3
    faulty G3
    """)

  expect channels(wired) == """
    channel,label,status,bank,socket,cable,pin,electrode,contact,row,column
    1,G1,good,A,1,G/1,1,G,1,2,1
    2,G2,good,A,2,G/1,2,G,2,1,1
    3,unused.3,empty,A,3,,,,,,
    4,G3,faulty,B,1,G/2,1,G,3,2,2
    5,G4,good,B,2,G/2,2,G,4,1,2
    6,unused.6,spare,B,3,G/2,3,,,,

    """
}

test "the neighbor table says why a pair isn't compared" {
  wired = wire("""
    bank A sockets=6
    strip S contacts=3 cables=2
    grid G rows=2 columns=2 first=top-left along=columns
    faulty G4
    unplugged S/2
    """)

  expect neighbors(wired) == """
    first,second,first_channel,second_channel,along,status,recipe
    S1,S2,1,2,row,compared,S1-S2
    S2,S3,2,,row,unplugged,
    G1,G2,3,4,column,compared,G1-G2
    G3,G4,5,6,column,faulty,
    G1,G3,3,5,row,compared,G1-G3
    G2,G4,4,6,row,faulty,

    """
}

test "a pair is faulty if either contact is, even if one is also unplugged" {
  wired = wire("bank A sockets=6\nstrip S contacts=5 cables=1\nfaulty S1 S3\nunplugged S/3 S/4")
  expect neighbors(wired) == """
    first,second,first_channel,second_channel,along,status,recipe
    S1,S2,1,2,row,faulty,
    S2,S3,2,,row,faulty,
    S3,S4,,,row,faulty,
    S4,S5,,3,row,unplugged,

    """
}

test "a weight table has a column for every channel" {
  wired = wire("bank A sockets=3\nbank B sockets=2\nstrip S contacts=4 cables=2\nfaulty S1")
  var table = List<u8>()
  write_weights(wired, montage.bipolar(wired), bytes => table.extend(bytes))
  expect table.utf8() == """
    recipe,divisor,S1,S2,unused.3,S3,S4
    S2-S3,1,0,1,0,-1,0
    S3-S4,1,0,0,0,1,-1

    """
}

test "an aux has its own label and status, and no weight" {
  wired = wire("bank A sockets=3\nstrip S contacts=2\naux ECG bank=A socket=1")
  expect channels(wired).lines()[1] == "1,ECG,aux,A,1,,,,,,"
  var table = List<u8>()
  write_weights(wired, montage.bipolar(wired), bytes => table.extend(bytes))
  expect table.utf8() == "recipe,divisor,ECG,S1,S2\nS1-S2,1,0,1,-1\n"
}

test "a dead socket's status is dead only if it has no pin" {
  wired = wire("""
    bank A sockets=6
    strip S contacts=2 cables=3
    strip T contacts=2
    dead A 2..5
    plug S/1 bank=A socket=1
    plug T/1 bank=A socket=5
    unplugged T/1
    """)

  expect channels(wired) == """
    channel,label,status,bank,socket,cable,pin,electrode,contact,row,column
    1,S1,good,A,1,S/1,1,S,1,1,1
    2,S2,faulty,A,2,S/1,2,S,2,1,2
    3,unused.3,spare,A,3,S/1,3,,,,
    4,unused.4,dead,A,4,,,,,,
    5,unused.5,dead,A,5,,,,,,
    6,unused.6,empty,A,6,,,,,,

    """
  expect neighbors(wired).ends_with("S1,S2,1,2,row,faulty,\nT1,T2,,,row,unplugged,\n")
}
