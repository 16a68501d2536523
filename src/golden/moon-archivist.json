{"seed":"moon","exchanges":[{"sender":"conservator","list":{"bits":1}},{"sender":"archivist","list":{"bits":1125899906842623}}],"named":null,"shortlist":{"bits":562949953421316},"crossed_out":[[false,true,false,false,false,false,false,false,false,false],[false,false,false,false,false,false,false,false,false,true]]}
