{
  "members": [
    {"asn": 64501, "may_announce": ["192.0.2.0/24", "2001:db8::/32"]},
    {"asn": 64502, "may_announce": ["192.0.2.0/24", "198.51.100.0/24"]},
    {
      "asn": 64503,
      "may_announce": ["203.0.113.0/24"],
      "policy": [
        {"within": ["0.0.0.0/0"], "longer_than": 24, "then": "reject"},
        {"label": "backup", "then": {"prefer": 50}}
      ]
    }
  ]
}
