Arepas La 80 S.A.S., NIT 900.123.456-7
07.01.2027  Pedido No. 12.345   $45.500
07.01.2027  Propina             $2 mil
08.01.2027  Comisión 18,00 %    ($8.190,00)
