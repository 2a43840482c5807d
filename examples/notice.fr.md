# Remise énergétique résidentielle : 2027-2028

## 1. Financement

Le programme devrait toucher 1 500 000 foyers et dispose de 1,2 milliard de dollars sur trois ans.
Il couvre les deux tiers du coût, jusqu'à 5 000,50 $ par foyer.

## 2. Échéances

Présentez une demande du 3 mars au 9 avril 2027. Le portail ferme à 17 h 30 (heure de l'Est).
Nous répondons dans les 30 jours ouvrables. Les inspections commencent le 5 juin 2027.

## 3. Remboursement

Un intérêt de 2,5 % s'applique après quatorze jours. Un paiement en retard entraîne des frais.
Composez le 1 800 555-0199 de 9 h à 17 h.
