{
  "is_final": true,
  "shipment": {
    "details": {
      "invoice_number": "",
      "shipper": "",
      "consignee": ""
    },
    "invoice": [
      {
        "product": "A",
        "description": "",
        "quantity": 40
      }
    ],
    "rows": [
      {
        "numbers": {
          "first": 1,
          "last": 40
        },
        "carton": {
          "contents": [
            {
              "product": "A",
              "quantity": 1
            }
          ],
          "size": {
            "length": {
              "amount": 40.000,
              "unit": "centimeter"
            },
            "width": {
              "amount": 30.000,
              "unit": "centimeter"
            },
            "height": {
              "amount": 25.000,
              "unit": "centimeter"
            }
          },
          "gross": {
            "amount": 5.000,
            "unit": "kilogram"
          }
        },
        "pallet": 1
      }
    ],
    "pallets": [
      {
        "number": 1,
        "base": {
          "length": {
            "amount": 120.000,
            "unit": "centimeter"
          },
          "width": {
            "amount": 100.000,
            "unit": "centimeter"
          },
          "height": {
            "amount": 15.000,
            "unit": "centimeter"
          }
        },
        "tare": {
          "amount": 20.000,
          "unit": "kilogram"
        },
        "measured": {
          "length": {
            "amount": 120.000,
            "unit": "centimeter"
          },
          "width": {
            "amount": 100.000,
            "unit": "centimeter"
          },
          "height": {
            "amount": 140.000,
            "unit": "centimeter"
          }
        }
      }
    ]
  }
}
