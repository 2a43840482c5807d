import ./reading { english, french }

expect english("Open 24/7") == french("Ouvert 24 heures sur 24, 7 jours sur 7")
expect english("Closed on 24/7, and 24/7/2027") == "24 July; 24 July 2027"
