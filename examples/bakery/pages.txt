/
/admin/orders
/caf%C3%A9/
/caf%C3%A9/menu.pdf
