title The Kings of Ardenmere and Their Kin

house Varr: Azure, a lion or
house Thorne: Argent, a chevron sable between three roses gules
house Morwen: Barry of ten or and vert
house Selwick: Gules, on a bend argent three mullets sable
house Ashgrove: Or, a tree vert within a bordure gules
house Corvane: Argent, an eagle sable
house Dunmarch: Gules, a tower argent
house Eldermere: Azure, three fishes argent
house Fenwyck: Chequy of eight or and azure, a fess gules
house Greyhelm: Sable, nine roundels or
house Harrow: Vert, a cross or between four keys argent
house Ilmar: Or, a dragon gules
house Kestrel: Argent, on a chief purpure three crowns or
house Lyonesse: Per pale gules and azure, three fleurs-de-lis or
house Norreys: Sable, a saltire argent between four crescents or

man Aldric Varr: house Varr
woman Maud Thorne: house Thorne, heiress
man Osric Morwen: house Morwen
woman Avice Selwick: house Selwick, heiress
man Bran Ashgrove: house Ashgrove
woman Sibyl Corvane: house Corvane, heiress
man Hamon Dunmarch: house Dunmarch
woman Nerys Eldermere: house Eldermere, heiress
man Fulk Fenwyck: house Fenwyck
woman Greta Greyhelm: house Greyhelm, heiress
man Piers Harrow: house Harrow
woman Ysolde Ilmar: house Ilmar, heiress
man Corin Kestrel: house Kestrel
woman Elaine Lyonesse: house Lyonesse, heiress
woman Sigrid Norreys: house Norreys, heiress
woman Joan Harrow: house Harrow  # She isn't an heiress, so her arms go no further.
man Wat the Ferryman

# The royal line. Children are listed eldest first.
marriage Aldric Varr + Maud Thorne
  son Edric
  son Tam
  daughter Rohese

marriage Edric + Linnet
  son Aldric II

marriage Aldric II + Rowena
  son Edric the Bold

marriage Edric the Bold + Melisande
  son Aldric the Last
  daughter Maud the Younger

marriage Tam + Joan Harrow
  son Giles
  son Odo

marriage Wat the Ferryman + Rohese
  son Dickon

# The western houses, which end in daughters.
marriage Osric Morwen + Avice Selwick
  daughter Linnet

marriage Bran Ashgrove + Sibyl Corvane
  son Gareth

marriage Hamon Dunmarch + Nerys Eldermere
  daughter Enid

marriage Gareth + Enid
  daughter Rowena
  daughter Briony

# The eastern houses. Briony brings them the arms that her sister took to the king.
marriage Fulk Fenwyck + Greta Greyhelm
  son Ranulf

marriage Piers Harrow + Ysolde Ilmar
  daughter Hawise

marriage Ranulf + Hawise
  son Leofric

marriage Corin Kestrel + Elaine Lyonesse
  son Tristram

marriage Tristram + Sigrid Norreys
  daughter Astrid

marriage Leofric + Astrid
  son Godwin

marriage Godwin + Briony
  daughter Melisande
