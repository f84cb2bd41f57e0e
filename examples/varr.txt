title The House of Varr

house Varr: Azure, a lion or
house Thorne: Argent, three roses gules

man Aldric: house Varr
woman Maud: house Thorne, heiress

marriage Aldric + Maud
  son Edric
  son Tam
