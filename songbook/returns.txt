# The ways that the house gives a belonging back, on the last night of a feud. This is laid out like
# messages.txt, but no seed gets these without a diary.

put back:
  YOUR <belonging> IS BACK IN THE DRAWER.

nibbled:
  YOUR <belonging> IS BACK AND WE ATE A BIT.

signed for:
  YOUR <belonging> IS BACK AND WE DEMAND A RECEIPT.

sour grapes:
  WE HATE YOUR <belonging> SO HAVE IT BACK.

no comment:
  YOUR <belonging> IS BACK AND WE WILL NOT DISCUSS IT.
