{
  "pages": [
    {
      "title": "Frying Pan",
      "choices": [
        {
          "attribute": "color",
          "options": [
            "Black",
            "Cream",
            "Red",
            "Silver"
          ]
        },
        {
          "attribute": "size",
          "options": [
            "20 cm",
            "24 cm",
            "28 cm",
            "32 cm"
          ]
        },
        {
          "attribute": "material",
          "options": [
            "Aluminum",
            "Stainless Steel"
          ]
        },
        {
          "attribute": "lid",
          "options": [
            "Glass lid",
            "No lid"
          ]
        }
      ],
      "for_sale": [
        {
          "sku": "FRY-001",
          "name": "Frying Pan",
          "price": "30.99",
          "picks": [
            "Black",
            "20 cm",
            "Aluminum",
            "Glass lid"
          ]
        },
        {
          "sku": "FRY-002",
          "name": "Frying Pan",
          "price": "29.99",
          "picks": [
            "Black",
            "24 cm",
            "Aluminum",
            "No lid"
          ]
        },
        {
          "sku": "FRY-003",
          "name": "Frying Pan",
          "price": "35.99",
          "picks": [
            "Black",
            "24 cm",
            "Aluminum",
            "Glass lid"
          ]
        },
        {
          "sku": "FRY-004",
          "name": "Frying Pan",
          "price": "34.99",
          "picks": [
            "Black",
            "28 cm",
            "Aluminum",
            "No lid"
          ]
        },
        {
          "sku": "FRY-005",
          "name": "Frying Pan",
          "price": "40.99",
          "picks": [
            "Black",
            "28 cm",
            "Aluminum",
            "Glass lid"
          ]
        },
        {
          "sku": "FRY-006",
          "name": "Frying Pan",
          "price": "39.99",
          "picks": [
            "Black",
            "32 cm",
            "Aluminum",
            "No lid"
          ]
        },
        {
          "sku": "FRY-007",
          "name": "Frying Pan",
          "price": "45.99",
          "picks": [
            "Black",
            "32 cm",
            "Aluminum",
            "Glass lid"
          ]
        },
        {
          "sku": "FRY-008",
          "name": "Frying Pan",
          "price": "24.99",
          "picks": [
            "Cream",
            "20 cm",
            "Aluminum",
            "No lid"
          ]
        },
        {
          "sku": "FRY-009",
          "name": "Frying Pan",
          "price": "30.99",
          "picks": [
            "Cream",
            "20 cm",
            "Aluminum",
            "Glass lid"
          ]
        },
        {
          "sku": "FRY-010",
          "name": "Frying Pan",
          "price": "29.99",
          "picks": [
            "Cream",
            "24 cm",
            "Aluminum",
            "No lid"
          ]
        },
        {
          "sku": "FRY-011",
          "name": "Frying Pan",
          "price": "35.99",
          "picks": [
            "Cream",
            "24 cm",
            "Aluminum",
            "Glass lid"
          ]
        },
        {
          "sku": "FRY-012",
          "name": "Frying Pan",
          "price": "34.99",
          "picks": [
            "Cream",
            "28 cm",
            "Aluminum",
            "No lid"
          ]
        },
        {
          "sku": "FRY-013",
          "name": "Frying Pan",
          "price": "40.99",
          "picks": [
            "Cream",
            "28 cm",
            "Aluminum",
            "Glass lid"
          ]
        },
        {
          "sku": "FRY-014",
          "name": "Frying Pan",
          "price": "39.99",
          "picks": [
            "Cream",
            "32 cm",
            "Aluminum",
            "No lid"
          ]
        },
        {
          "sku": "FRY-015",
          "name": "Frying Pan",
          "price": "45.99",
          "picks": [
            "Cream",
            "32 cm",
            "Aluminum",
            "Glass lid"
          ]
        },
        {
          "sku": "FRY-016",
          "name": "Frying Pan",
          "price": "24.99",
          "picks": [
            "Red",
            "20 cm",
            "Aluminum",
            "No lid"
          ]
        },
        {
          "sku": "FRY-017",
          "name": "Frying Pan",
          "price": "30.99",
          "picks": [
            "Red",
            "20 cm",
            "Aluminum",
            "Glass lid"
          ]
        },
        {
          "sku": "FRY-018",
          "name": "Frying Pan",
          "price": "29.99",
          "picks": [
            "Red",
            "24 cm",
            "Aluminum",
            "No lid"
          ]
        },
        {
          "sku": "FRY-019",
          "name": "Frying Pan",
          "price": "35.99",
          "picks": [
            "Red",
            "24 cm",
            "Aluminum",
            "Glass lid"
          ]
        },
        {
          "sku": "FRY-020",
          "name": "Frying Pan",
          "price": "40.99",
          "picks": [
            "Red",
            "28 cm",
            "Aluminum",
            "Glass lid"
          ]
        },
        {
          "sku": "FRY-021",
          "name": "Frying Pan",
          "price": "39.99",
          "picks": [
            "Red",
            "32 cm",
            "Aluminum",
            "No lid"
          ]
        },
        {
          "sku": "FRY-022",
          "name": "Frying Pan",
          "price": "45.99",
          "picks": [
            "Red",
            "32 cm",
            "Aluminum",
            "Glass lid"
          ]
        },
        {
          "sku": "FRY-023",
          "name": "Frying Pan",
          "price": "39.99",
          "picks": [
            "Silver",
            "20 cm",
            "Stainless Steel",
            "No lid"
          ]
        },
        {
          "sku": "FRY-024",
          "name": "Frying Pan",
          "price": "45.99",
          "picks": [
            "Silver",
            "20 cm",
            "Stainless Steel",
            "Glass lid"
          ]
        },
        {
          "sku": "FRY-025",
          "name": "Frying Pan",
          "price": "44.99",
          "picks": [
            "Silver",
            "24 cm",
            "Stainless Steel",
            "No lid"
          ]
        },
        {
          "sku": "FRY-026",
          "name": "Frying Pan",
          "price": "50.99",
          "picks": [
            "Silver",
            "24 cm",
            "Stainless Steel",
            "Glass lid"
          ]
        },
        {
          "sku": "FRY-027",
          "name": "Frying Pan",
          "price": "49.99",
          "picks": [
            "Silver",
            "28 cm",
            "Stainless Steel",
            "No lid"
          ]
        },
        {
          "sku": "FRY-028",
          "name": "Frying Pan",
          "price": "55.99",
          "picks": [
            "Silver",
            "28 cm",
            "Stainless Steel",
            "Glass lid"
          ]
        }
      ],
      "flagged": [],
      "attribute_order": [
        "color",
        "size",
        "material",
        "sleeve",
        "lid"
      ],
      "switched_off": []
    },
    {
      "title": "Pique Polo",
      "choices": [
        {
          "attribute": "size",
          "options": [
            "XS",
            "S",
            "M",
            "L",
            "XL",
            "XXL"
          ]
        },
        {
          "attribute": "material",
          "options": [
            "Cotton",
            "Merino"
          ]
        },
        {
          "attribute": "color",
          "options": [
            "White",
            "Black",
            "Navy",
            "Forest",
            "Burgundy",
            "Sky"
          ]
        }
      ],
      "for_sale": [
        {
          "sku": "POL-001",
          "name": "Pique Polo",
          "price": "31.99",
          "picks": [
            "XS",
            "Cotton",
            "White"
          ]
        },
        {
          "sku": "POL-002",
          "name": "Pique Polo",
          "price": "31.99",
          "picks": [
            "XS",
            "Merino",
            "White"
          ]
        },
        {
          "sku": "POL-003",
          "name": "Pique Polo",
          "price": "31.99",
          "picks": [
            "S",
            "Merino",
            "White"
          ]
        },
        {
          "sku": "POL-004",
          "name": "Pique Polo",
          "price": "31.99",
          "picks": [
            "M",
            "Cotton",
            "White"
          ]
        },
        {
          "sku": "POL-005",
          "name": "Pique Polo",
          "price": "31.99",
          "picks": [
            "M",
            "Merino",
            "White"
          ]
        },
        {
          "sku": "POL-006",
          "name": "Pique Polo",
          "price": "31.99",
          "picks": [
            "L",
            "Cotton",
            "White"
          ]
        },
        {
          "sku": "POL-007",
          "name": "Pique Polo",
          "price": "31.99",
          "picks": [
            "XL",
            "Cotton",
            "White"
          ]
        },
        {
          "sku": "POL-008",
          "name": "Pique Polo",
          "price": "31.99",
          "picks": [
            "XL",
            "Merino",
            "White"
          ]
        },
        {
          "sku": "POL-009",
          "name": "Pique Polo",
          "price": "31.99",
          "picks": [
            "XXL",
            "Cotton",
            "White"
          ]
        },
        {
          "sku": "POL-010",
          "name": "Pique Polo",
          "price": "31.99",
          "picks": [
            "XXL",
            "Merino",
            "White"
          ]
        },
        {
          "sku": "POL-011",
          "name": "Pique Polo",
          "price": "31.99",
          "picks": [
            "XS",
            "Cotton",
            "Black"
          ]
        },
        {
          "sku": "POL-012",
          "name": "Pique Polo",
          "price": "31.99",
          "picks": [
            "XS",
            "Merino",
            "Black"
          ]
        },
        {
          "sku": "POL-013",
          "name": "Pique Polo",
          "price": "31.99",
          "picks": [
            "S",
            "Cotton",
            "Black"
          ]
        },
        {
          "sku": "POL-014",
          "name": "Pique Polo",
          "price": "31.99",
          "picks": [
            "S",
            "Merino",
            "Black"
          ]
        },
        {
          "sku": "POL-015",
          "name": "Pique Polo",
          "price": "31.99",
          "picks": [
            "M",
            "Cotton",
            "Black"
          ]
        },
        {
          "sku": "POL-016",
          "name": "Pique Polo",
          "price": "31.99",
          "picks": [
            "M",
            "Merino",
            "Black"
          ]
        },
        {
          "sku": "POL-017",
          "name": "Pique Polo",
          "price": "31.99",
          "picks": [
            "L",
            "Cotton",
            "Black"
          ]
        },
        {
          "sku": "POL-018",
          "name": "Pique Polo",
          "price": "31.99",
          "picks": [
            "L",
            "Merino",
            "Black"
          ]
        },
        {
          "sku": "POL-019",
          "name": "Pique Polo",
          "price": "31.99",
          "picks": [
            "XL",
            "Cotton",
            "Black"
          ]
        },
        {
          "sku": "POL-020",
          "name": "Pique Polo",
          "price": "31.99",
          "picks": [
            "XL",
            "Merino",
            "Black"
          ]
        },
        {
          "sku": "POL-021",
          "name": "Pique Polo",
          "price": "31.99",
          "picks": [
            "XXL",
            "Merino",
            "Black"
          ]
        },
        {
          "sku": "POL-022",
          "name": "Pique Polo",
          "price": "31.99",
          "picks": [
            "XS",
            "Cotton",
            "Navy"
          ]
        },
        {
          "sku": "POL-023",
          "name": "Pique Polo",
          "price": "31.99",
          "picks": [
            "XS",
            "Merino",
            "Navy"
          ]
        },
        {
          "sku": "POL-024",
          "name": "Pique Polo",
          "price": "31.99",
          "picks": [
            "S",
            "Cotton",
            "Navy"
          ]
        },
        {
          "sku": "POL-025",
          "name": "Pique Polo",
          "price": "31.99",
          "picks": [
            "S",
            "Merino",
            "Navy"
          ]
        },
        {
          "sku": "POL-026",
          "name": "Pique Polo",
          "price": "31.99",
          "picks": [
            "M",
            "Merino",
            "Navy"
          ]
        },
        {
          "sku": "POL-027",
          "name": "Pique Polo",
          "price": "31.99",
          "picks": [
            "L",
            "Cotton",
            "Navy"
          ]
        },
        {
          "sku": "POL-028",
          "name": "Pique Polo",
          "price": "31.99",
          "picks": [
            "L",
            "Merino",
            "Navy"
          ]
        },
        {
          "sku": "POL-029",
          "name": "Pique Polo",
          "price": "31.99",
          "picks": [
            "XL",
            "Cotton",
            "Navy"
          ]
        },
        {
          "sku": "POL-030",
          "name": "Pique Polo",
          "price": "31.99",
          "picks": [
            "XL",
            "Merino",
            "Navy"
          ]
        },
        {
          "sku": "POL-031",
          "name": "Pique Polo",
          "price": "31.99",
          "picks": [
            "XXL",
            "Cotton",
            "Navy"
          ]
        },
        {
          "sku": "POL-032",
          "name": "Pique Polo",
          "price": "31.99",
          "picks": [
            "XS",
            "Cotton",
            "Forest"
          ]
        },
        {
          "sku": "POL-033",
          "name": "Pique Polo",
          "price": "31.99",
          "picks": [
            "S",
            "Cotton",
            "Forest"
          ]
        },
        {
          "sku": "POL-034",
          "name": "Pique Polo",
          "price": "31.99",
          "picks": [
            "S",
            "Merino",
            "Forest"
          ]
        },
        {
          "sku": "POL-035",
          "name": "Pique Polo",
          "price": "31.99",
          "picks": [
            "M",
            "Cotton",
            "Forest"
          ]
        },
        {
          "sku": "POL-036",
          "name": "Pique Polo",
          "price": "31.99",
          "picks": [
            "M",
            "Merino",
            "Forest"
          ]
        },
        {
          "sku": "POL-037",
          "name": "Pique Polo",
          "price": "31.99",
          "picks": [
            "L",
            "Cotton",
            "Forest"
          ]
        },
        {
          "sku": "POL-038",
          "name": "Pique Polo",
          "price": "31.99",
          "picks": [
            "L",
            "Merino",
            "Forest"
          ]
        },
        {
          "sku": "POL-039",
          "name": "Pique Polo",
          "price": "31.99",
          "picks": [
            "XL",
            "Cotton",
            "Forest"
          ]
        },
        {
          "sku": "POL-040",
          "name": "Pique Polo",
          "price": "31.99",
          "picks": [
            "XL",
            "Merino",
            "Forest"
          ]
        },
        {
          "sku": "POL-041",
          "name": "Pique Polo",
          "price": "31.99",
          "picks": [
            "XXL",
            "Merino",
            "Forest"
          ]
        },
        {
          "sku": "POL-042",
          "name": "Pique Polo",
          "price": "31.99",
          "picks": [
            "XS",
            "Cotton",
            "Burgundy"
          ]
        },
        {
          "sku": "POL-043",
          "name": "Pique Polo",
          "price": "31.99",
          "picks": [
            "XS",
            "Merino",
            "Burgundy"
          ]
        },
        {
          "sku": "POL-044",
          "name": "Pique Polo",
          "price": "31.99",
          "picks": [
            "S",
            "Cotton",
            "Burgundy"
          ]
        },
        {
          "sku": "POL-045",
          "name": "Pique Polo",
          "price": "31.99",
          "picks": [
            "M",
            "Cotton",
            "Burgundy"
          ]
        },
        {
          "sku": "POL-046",
          "name": "Pique Polo",
          "price": "31.99",
          "picks": [
            "M",
            "Merino",
            "Burgundy"
          ]
        },
        {
          "sku": "POL-047",
          "name": "Pique Polo",
          "price": "31.99",
          "picks": [
            "L",
            "Cotton",
            "Burgundy"
          ]
        },
        {
          "sku": "POL-048",
          "name": "Pique Polo",
          "price": "31.99",
          "picks": [
            "L",
            "Merino",
            "Burgundy"
          ]
        },
        {
          "sku": "POL-049",
          "name": "Pique Polo",
          "price": "31.99",
          "picks": [
            "XL",
            "Cotton",
            "Burgundy"
          ]
        },
        {
          "sku": "POL-050",
          "name": "Pique Polo",
          "price": "31.99",
          "picks": [
            "XL",
            "Merino",
            "Burgundy"
          ]
        },
        {
          "sku": "POL-051",
          "name": "Pique Polo",
          "price": "31.99",
          "picks": [
            "XXL",
            "Cotton",
            "Burgundy"
          ]
        },
        {
          "sku": "POL-052",
          "name": "Pique Polo",
          "price": "31.99",
          "picks": [
            "XXL",
            "Merino",
            "Burgundy"
          ]
        },
        {
          "sku": "POL-053",
          "name": "Pique Polo",
          "price": "31.99",
          "picks": [
            "XS",
            "Cotton",
            "Sky"
          ]
        },
        {
          "sku": "POL-054",
          "name": "Pique Polo",
          "price": "31.99",
          "picks": [
            "XS",
            "Merino",
            "Sky"
          ]
        },
        {
          "sku": "POL-055",
          "name": "Pique Polo",
          "price": "31.99",
          "picks": [
            "S",
            "Cotton",
            "Sky"
          ]
        },
        {
          "sku": "POL-056",
          "name": "Pique Polo",
          "price": "31.99",
          "picks": [
            "S",
            "Merino",
            "Sky"
          ]
        },
        {
          "sku": "POL-057",
          "name": "Pique Polo",
          "price": "31.99",
          "picks": [
            "M",
            "Cotton",
            "Sky"
          ]
        },
        {
          "sku": "POL-058",
          "name": "Pique Polo",
          "price": "31.99",
          "picks": [
            "M",
            "Merino",
            "Sky"
          ]
        },
        {
          "sku": "POL-059",
          "name": "Pique Polo",
          "price": "31.99",
          "picks": [
            "L",
            "Merino",
            "Sky"
          ]
        },
        {
          "sku": "POL-060",
          "name": "Pique Polo",
          "price": "31.99",
          "picks": [
            "XL",
            "Cotton",
            "Sky"
          ]
        },
        {
          "sku": "POL-061",
          "name": "Pique Polo",
          "price": "31.99",
          "picks": [
            "XL",
            "Merino",
            "Sky"
          ]
        },
        {
          "sku": "POL-062",
          "name": "Pique Polo",
          "price": "31.99",
          "picks": [
            "XXL",
            "Cotton",
            "Sky"
          ]
        },
        {
          "sku": "POL-063",
          "name": "Pique Polo",
          "price": "31.99",
          "picks": [
            "XXL",
            "Merino",
            "Sky"
          ]
        }
      ],
      "flagged": [],
      "attribute_order": [
        "size",
        "material",
        "color",
        "sleeve",
        "lid"
      ],
      "switched_off": []
    }
  ],
  "not_on_a_page": [
    "TEE-001",
    "TEE-002",
    "TEE-003",
    "TEE-004",
    "TEE-005",
    "TEE-006",
    "TEE-007",
    "TEE-008",
    "TEE-009",
    "TEE-010",
    "TEE-011",
    "TEE-012",
    "TEE-013",
    "TEE-014",
    "TEE-015",
    "TEE-016",
    "TEE-017",
    "TEE-018",
    "TEE-019",
    "TEE-020",
    "TEE-021",
    "TEE-022",
    "TEE-023",
    "TEE-024",
    "TEE-025",
    "TEE-026",
    "TEE-027",
    "TEE-028",
    "TEE-029",
    "TEE-030",
    "TEE-031",
    "TEE-032",
    "TEE-033",
    "TEE-034",
    "TEE-035",
    "TEE-036",
    "TEE-037",
    "TEE-038",
    "TEE-039",
    "TEE-040",
    "TEE-041",
    "TEE-042",
    "TEE-043",
    "TEE-044",
    "TEE-045",
    "TEE-046",
    "TEE-047",
    "TEE-048",
    "TEE-049",
    "TEE-050",
    "TEE-051",
    "TEE-052",
    "TEE-053",
    "TEE-054",
    "TEE-055",
    "TEE-056",
    "TEE-057",
    "TEE-058",
    "TEE-059",
    "TEE-060",
    "TEE-061",
    "TEE-062",
    "TEE-063",
    "TEE-064",
    "TEE-065",
    "TEE-066",
    "TEE-067",
    "TEE-068",
    "TEE-069",
    "TEE-070",
    "TEE-071",
    "TEE-072",
    "TEE-073",
    "TEE-074",
    "TEE-075",
    "TEE-076",
    "TEE-077",
    "TEE-078",
    "OXF-001",
    "OXF-002",
    "OXF-003",
    "OXF-004",
    "OXF-005",
    "OXF-006",
    "OXF-007",
    "OXF-008",
    "OXF-009",
    "OXF-010",
    "OXF-011",
    "OXF-012",
    "OXF-013",
    "OXF-014",
    "OXF-015",
    "OXF-016",
    "OXF-017",
    "OXF-018",
    "OXF-019",
    "RES-001",
    "RES-002",
    "RES-003",
    "RES-004",
    "RES-005",
    "RES-006",
    "RES-007",
    "RES-008",
    "RES-009",
    "RES-010",
    "RES-011",
    "RES-012",
    "RES-013",
    "RES-014",
    "RES-015",
    "RES-016",
    "RES-017",
    "RES-018",
    "RES-019",
    "RES-020",
    "RES-021",
    "FLA-001",
    "FLA-002",
    "FLA-003",
    "FLA-004",
    "FLA-005",
    "FLA-006",
    "FLA-007",
    "FLA-008",
    "FLA-009",
    "FLA-010",
    "FLA-011",
    "FLA-012",
    "FLA-013",
    "FLA-014",
    "FLA-015",
    "FLA-016",
    "FLA-017",
    "FLA-018",
    "FLA-019",
    "FLA-020",
    "FLA-021",
    "FLA-022",
    "FLA-023",
    "FLA-024",
    "FLA-025",
    "FLA-026",
    "FLA-027",
    "FLA-028",
    "FLA-029",
    "FLA-030",
    "FLA-031",
    "FLA-032",
    "FLA-033",
    "FLA-034",
    "FLA-035",
    "FLA-036",
    "FLA-037",
    "HEN-001",
    "HEN-002",
    "HEN-003",
    "HEN-004",
    "HEN-005",
    "HEN-006",
    "HEN-007",
    "HEN-008",
    "HEN-009",
    "HEN-010",
    "HEN-011",
    "HEN-012",
    "HEN-013",
    "HEN-014",
    "HEN-015",
    "HEN-016",
    "HEN-017",
    "HEN-018",
    "HEN-019",
    "HEN-020",
    "HEN-021",
    "HEN-022",
    "HEN-023",
    "HEN-024",
    "HEN-025",
    "HEN-026",
    "HEN-027",
    "HEN-028",
    "HEN-029",
    "HEN-030",
    "HEN-031",
    "HEN-032",
    "HEN-033",
    "HEN-034",
    "HEN-035",
    "HEN-036",
    "HEN-037",
    "HEN-038",
    "HEN-039",
    "HEN-040",
    "HEN-041",
    "HEN-042",
    "HEN-043",
    "HEN-044",
    "HEN-045",
    "HEN-046",
    "HEN-047",
    "HEN-048",
    "SAU-001",
    "SAU-002",
    "SAU-003",
    "SAU-004",
    "SAU-005",
    "SAU-006",
    "SAU-007",
    "SAU-008",
    "SAU-009",
    "SAU-010",
    "SAU-011",
    "SAU-012",
    "SAU-013",
    "SAU-014",
    "SAU-015",
    "SAU-016",
    "SAU-017",
    "CAS-001",
    "CAS-002",
    "CAS-003",
    "CAS-004",
    "CAS-005",
    "CAS-006",
    "CAS-007",
    "CAS-008",
    "CAS-009",
    "CAS-010",
    "CAS-011",
    "CAS-012",
    "CAS-013",
    "CAS-014",
    "CAS-015",
    "CAS-016",
    "CAS-017",
    "CAS-018",
    "CAS-019",
    "CAS-020",
    "CAS-021",
    "CAS-022",
    "CAS-023",
    "CAS-024",
    "CAS-025",
    "CAS-026",
    "CAS-027",
    "CAS-028",
    "CAS-029",
    "CAS-030",
    "CAS-031",
    "CAS-032",
    "CAS-033",
    "CAS-034",
    "CAS-035",
    "CAS-036",
    "CAS-037",
    "CAS-038",
    "CAS-039",
    "CAS-040",
    "CAS-041",
    "CAS-042",
    "CAS-043",
    "CAS-044",
    "CAS-045",
    "CAS-046",
    "CAS-047",
    "CAS-048",
    "CAS-049",
    "CAS-050",
    "CAS-051",
    "CAS-052",
    "CAS-053",
    "CAS-054",
    "CAS-055",
    "SKI-001",
    "SKI-002",
    "SKI-003",
    "SKI-004",
    "SKI-005",
    "SKI-006",
    "SKI-007",
    "SKI-008",
    "WOK-001",
    "WOK-002",
    "WOK-003",
    "WOK-004",
    "WOK-005",
    "WOK-006",
    "WOK-007",
    "WOK-008",
    "WOK-009",
    "WOK-010",
    "WOK-011",
    "WOK-012",
    "WOK-013",
    "GRI-001",
    "GRI-002",
    "GRI-003",
    "GRI-004",
    "GRI-005",
    "GRI-006",
    "GRI-007",
    "GRI-008",
    "GRI-009",
    "GRI-010",
    "GRI-011",
    "GRI-012",
    "CRE-001"
  ]
}
