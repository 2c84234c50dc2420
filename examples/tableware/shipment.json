{
  "is_final": false,
  "shipment": {
    "details": {
      "invoice_number": "INV-2041",
      "shipper": "Straits Tableware Pte Ltd, Singapore",
      "consignee": "Harbour Home Ltd, Auckland"
    },
    "invoice": [
      {
        "product": "MUG-01",
        "description": "Stoneware mug, 350 ml",
        "quantity": 1020
      },
      {
        "product": "POT-02",
        "description": "Teapot, 1 l",
        "quantity": 120
      },
      {
        "product": "LID-03",
        "description": "Bamboo lid",
        "quantity": 240
      },
      {
        "product": "COSY-04",
        "description": "Quilted tea cosy",
        "quantity": 400
      }
    ],
    "rows": [
      {
        "numbers": {
          "first": 1,
          "last": 36
        },
        "carton": {
          "contents": [
            {
              "product": "MUG-01",
              "quantity": 24
            }
          ],
          "size": {
            "length": {
              "amount": 40.000,
              "unit": "centimeter"
            },
            "width": {
              "amount": 30.000,
              "unit": "centimeter"
            },
            "height": {
              "amount": 25.000,
              "unit": "centimeter"
            }
          },
          "gross": {
            "amount": 11.200,
            "unit": "kilogram"
          }
        },
        "pallet": 1
      },
      {
        "numbers": {
          "first": 37,
          "last": 40
        },
        "carton": {
          "contents": [
            {
              "product": "MUG-01",
              "quantity": 24
            }
          ],
          "size": {
            "length": {
              "amount": 40.000,
              "unit": "centimeter"
            },
            "width": {
              "amount": 30.000,
              "unit": "centimeter"
            },
            "height": {
              "amount": 25.000,
              "unit": "centimeter"
            }
          },
          "gross": {
            "amount": 11.200,
            "unit": "kilogram"
          }
        }
      },
      {
        "numbers": {
          "first": 41,
          "last": 50
        },
        "carton": {
          "contents": [
            {
              "product": "POT-02",
              "quantity": 12
            }
          ],
          "size": {
            "length": {
              "amount": 20.000,
              "unit": "inch"
            },
            "width": {
              "amount": 16.000,
              "unit": "inch"
            },
            "height": {
              "amount": 12.000,
              "unit": "inch"
            }
          },
          "gross": {
            "amount": 31.000,
            "unit": "pound"
          }
        }
      },
      {
        "numbers": {
          "first": 50,
          "last": 59
        },
        "carton": {
          "contents": [
            {
              "product": "MUG-01",
              "quantity": 6
            },
            {
              "product": "LID-03",
              "quantity": 24
            }
          ],
          "size": {
            "length": {
              "amount": 400.000,
              "unit": "millimeter"
            },
            "width": {
              "amount": 300.000,
              "unit": "millimeter"
            },
            "height": {
              "amount": 200.000,
              "unit": "millimeter"
            }
          },
          "gross": {
            "amount": 4800.000,
            "unit": "gram"
          }
        }
      },
      {
        "numbers": {
          "first": 61,
          "last": 67
        },
        "carton": {
          "contents": [
            {
              "product": "COSY-04",
              "quantity": 50
            }
          ],
          "size": {
            "length": {
              "amount": 60.000,
              "unit": "centimeter"
            },
            "width": {
              "amount": 50.000,
              "unit": "centimeter"
            },
            "height": {
              "amount": 50.000,
              "unit": "centimeter"
            }
          },
          "gross": {
            "amount": 4.500,
            "unit": "kilogram"
          }
        }
      }
    ],
    "pallets": [
      {
        "number": 1,
        "base": {
          "length": {
            "amount": 120.000,
            "unit": "centimeter"
          },
          "width": {
            "amount": 100.000,
            "unit": "centimeter"
          },
          "height": {
            "amount": 15.000,
            "unit": "centimeter"
          }
        },
        "tare": {
          "amount": 20.000,
          "unit": "kilogram"
        }
      }
    ],
    "carrier": {
      "divisor": {
        "number": 6000,
        "unit": "metric"
      },
      "basis": "shipment",
      "step": {
        "amount": 0.500,
        "unit": "kilogram"
      },
      "currency": "SGD",
      "rate": 5.2000,
      "breaks": [
        {
          "weight": {
            "amount": 45.000,
            "unit": "kilogram"
          },
          "rate": 4.1000
        },
        {
          "weight": {
            "amount": 300.000,
            "unit": "kilogram"
          },
          "rate": 3.6000
        },
        {
          "weight": {
            "amount": 1000.000,
            "unit": "kilogram"
          },
          "rate": 3.1000
        }
      ],
      "minimum": 75.00
    }
  }
}
