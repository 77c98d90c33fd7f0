https://florist.example/
https://florist.example/admin/
