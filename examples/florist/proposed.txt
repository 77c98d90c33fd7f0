User-agent: *
Disalow: /admin/

User-agent: GPTBot
Disallow: /
