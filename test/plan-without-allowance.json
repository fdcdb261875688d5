{
  "checksum": "1d52931dab0dd22854ffe382499715d4e16c6929f86a593fe26b3afdb1fbb9b3",
  "terms": {"seed": 7, "tolerance": 600.00, "confidence": 95.00},
  "run_fingerprint": "dff903e212a418c6e06b97514be28fd233a5a2fb72b93e67bc5a227af1f728c0",
  "very_large": 387.65,
  "bands": [
    {"smallest": 0.00, "largest": 0.00, "count": 24, "total": 0.00},
    {"smallest": 30.00, "largest": 30.01, "count": 17, "total": 510.01},
    {"smallest": 90.00, "largest": 90.00, "count": 12, "total": 1080.00},
    {"smallest": 5000.00, "largest": 5000.00, "count": 1, "total": 5000.00}
  ],
  "rounds": 1,
  "drawn": [
    {"id": "BIG", "amount": 5000.00}, {"id": "P03", "amount": 30.00},
    {"id": "P10", "amount": 30.00}, {"id": "P12", "amount": 30.00},
    {"id": "P15", "amount": 30.00}, {"id": "P16", "amount": 30.00},
    {"id": "Q03", "amount": 90.00}, {"id": "Q04", "amount": 90.00},
    {"id": "Q05", "amount": 90.00}, {"id": "Q06", "amount": 90.00},
    {"id": "Q07", "amount": 90.00}, {"id": "Q08", "amount": 90.00},
    {"id": "Q09", "amount": 90.00}, {"id": "Q11", "amount": 90.00},
    {"id": "Q12", "amount": 90.00}, {"id": "Z13", "amount": 0.00},
    {"id": "Z21", "amount": 0.00}
  ]
}
