title The Varr Succession
succession sons first

house Varr: Azure, a lion or
house Thorne: Argent, a chevron sable between three roses gules
house Morwen: Barry of ten or and vert
house Selwick: Gules, on a bend argent three mullets sable

man Aldric: house Varr, born 250, died 308
woman Maud: house Thorne, heiress, born 255, died 312
man Osric: house Morwen, born 248, died 302
woman Avice: house Selwick, died 296
woman Anne: born 279, died 330

# Rohese is the eldest, but her brothers are ahead of her.
marriage Aldric + Maud: married 275
  daughter Rohese: born 276
  son Edric: born 277, died 300
  son Tam: born 278, died 305
  son Hugh: born 280

# Edric's line lives on in Ada. When she dies, everyone behind him moves up.
marriage Edric + Anne: married 298
  daughter Ada: born 301, died 310

# Linnet becomes an heiress after her death, when Gareth dies childless.
marriage Osric + Avice: married 277
  daughter Linnet: born 280, died 304
  son Gareth: born 284, died 315

# So from 316 her sons quarter Morwen. Odo outlives Giles, and ends with no mark at all.
marriage Tam + Linnet: married 299
  son Giles: born 300, died 320
  son Odo: born 302
