sku,name,price,color,size,material,sleeve,lid
TEE-001,Everyday Tee,14.99,White,XS,Cotton,Short,
TEE-002,Everyday Tee,14.99,White,XS,Cotton,Long,
TEE-003,Everyday Tee,14.99,White,S,Cotton,Short,
TEE-004,Everyday Tee,14.99,White,S,Cotton,Long,
TEE-005,Everyday Tee,14.99,White,M,Cotton,Short,
TEE-006,Everyday Tee,14.99,White,M,Cotton,Long,
TEE-007,Everyday Tee,14.99,White,L,Cotton,Short,
TEE-008,Everyday Tee,14.99,White,L,Cotton,Long,
TEE-009,Everyday Tee,14.99,White,XL,Cotton,Short,
TEE-010,Everyday Tee,14.99,White,XL,Cotton,Long,
TEE-011,Everyday Tee,14.99,White,XXL,Cotton,Short,
TEE-012,Everyday Tee,14.99,White,XXL,Cotton,Long,
TEE-013,Everyday Tee,14.99,Black,XS,Cotton,Short,
TEE-014,Everyday Tee,14.99,Black,S,Cotton,Short,
TEE-015,Everyday Tee,14.99,Black,S,Cotton,Long,
TEE-016,Everyday Tee,14.99,Black,M,Cotton,Short,
TEE-017,Everyday Tee,14.99,Black,M,Cotton,Long,
TEE-018,Everyday Tee,14.99,Black,L,Cotton,Short,
TEE-019,Everyday Tee,14.99,Black,XL,Cotton,Short,
TEE-020,Everyday Tee,14.99,Black,XL,Cotton,Long,
TEE-021,Everyday Tee,14.99,Black,XXL,Cotton,Short,
TEE-022,Everyday Tee,14.99,Black,XXL,Cotton,Long,
TEE-023,Everyday Tee,14.99,Navy,XS,Cotton,Short,
TEE-024,Everyday Tee,14.99,Navy,XS,Cotton,Long,
TEE-025,Everyday Tee,14.99,Navy,S,Cotton,Short,
TEE-026,Everyday Tee,14.99,Navy,S,Cotton,Long,
TEE-027,Everyday Tee,14.99,Navy,M,Cotton,Short,
TEE-028,Everyday Tee,14.99,Navy,M,Cotton,Long,
TEE-029,Everyday Tee,14.99,Navy,L,Cotton,Long,
TEE-030,Everyday Tee,14.99,Navy,XL,Cotton,Short,
TEE-031,Everyday Tee,14.99,Navy,XL,Cotton,Long,
TEE-032,Everyday Tee,14.99,Navy,XXL,Cotton,Short,
TEE-033,Everyday Tee,14.99,Navy,XXL,Cotton,Long,
TEE-034,Everyday Tee,14.99,Heather,XS,Cotton,Short,
TEE-035,Everyday Tee,14.99,Heather,XS,Cotton,Long,
TEE-036,Everyday Tee,14.99,Heather,S,Cotton,Long,
TEE-037,Everyday Tee,14.99,Heather,M,Cotton,Short,
TEE-038,Everyday Tee,14.99,Heather,M,Cotton,Long,
TEE-039,Everyday Tee,14.99,Heather,L,Cotton,Short,
TEE-040,Everyday Tee,14.99,Heather,L,Cotton,Long,
TEE-041,Everyday Tee,14.99,Heather,XL,Cotton,Short,
TEE-042,Everyday Tee,14.99,Heather,XL,Cotton,Long,
TEE-043,Everyday Tee,14.99,Heather,XXL,Cotton,Short,
TEE-044,Everyday Tee,14.99,Heather,XXL,Cotton,Long,
TEE-045,Everyday Tee,14.99,Olive,XS,Cotton,Short,
TEE-046,Everyday Tee,14.99,Olive,XS,Cotton,Long,
TEE-047,Everyday Tee,14.99,Olive,S,Cotton,Long,
TEE-048,Everyday Tee,14.99,Olive,M,Cotton,Short,
TEE-049,Everyday Tee,14.99,Olive,M,Cotton,Long,
TEE-050,Everyday Tee,14.99,Olive,L,Cotton,Short,
TEE-051,Everyday Tee,14.99,Olive,L,Cotton,Long,
TEE-052,Everyday Tee,14.99,Olive,XL,Cotton,Short,
TEE-053,Everyday Tee,14.99,Olive,XL,Cotton,Long,
TEE-054,Everyday Tee,14.99,Olive,XXL,Cotton,Short,
TEE-055,Everyday Tee,14.99,Olive,XXL,Cotton,Long,
TEE-056,Everyday Tee,14.99,Red,XS,Cotton,Short,
TEE-057,Everyday Tee,14.99,Red,S,Cotton,Short,
TEE-058,Everyday Tee,14.99,Red,S,Cotton,Long,
TEE-059,Everyday Tee,14.99,Red,M,Cotton,Short,
TEE-060,Everyday Tee,14.99,Red,M,Cotton,Long,
TEE-061,Everyday Tee,14.99,Red,L,Cotton,Short,
TEE-062,Everyday Tee,14.99,Red,L,Cotton,Long,
TEE-063,Everyday Tee,14.99,Red,XL,Cotton,Short,
TEE-064,Everyday Tee,14.99,Red,XL,Cotton,Long,
TEE-065,Everyday Tee,14.99,Red,XXL,Cotton,Short,
TEE-066,Everyday Tee,14.99,Red,XXL,Cotton,Long,
TEE-067,Everyday Tee,14.99,Mustard,XS,Cotton,Short,
TEE-068,Everyday Tee,14.99,Mustard,XS,Cotton,Long,
TEE-069,Everyday Tee,14.99,Mustard,S,Cotton,Short,
TEE-070,Everyday Tee,14.99,Mustard,S,Cotton,Long,
TEE-071,Everyday Tee,14.99,Mustard,M,Cotton,Short,
TEE-072,Everyday Tee,14.99,Mustard,M,Cotton,Long,
TEE-073,Everyday Tee,14.99,Mustard,L,Cotton,Short,
TEE-074,Everyday Tee,14.99,Mustard,L,Cotton,Long,
TEE-075,Everyday Tee,14.99,Mustard,XL,Cotton,Short,
TEE-076,Everyday Tee,14.99,Mustard,XL,Cotton,Long,
TEE-077,Everyday Tee,14.99,Mustard,XXL,Cotton,Short,
TEE-078,Everyday Tee,14.99,Mustard,XXL,Cotton,Long,
OXF-001,Oxford Shirt,44.99,White,S,Cotton,Long,
OXF-002,Oxford Shirt,44.99,White,M,Cotton,Long,
OXF-003,Oxford Shirt,44.99,White,XL,Cotton,Long,
OXF-004,Oxford Shirt,44.99,White,XXL,Cotton,Long,
OXF-005,Oxford Shirt,44.99,Sky,S,Cotton,Long,
OXF-006,Oxford Shirt,44.99,Sky,M,Cotton,Long,
OXF-007,Oxford Shirt,44.99,Sky,L,Cotton,Long,
OXF-008,Oxford Shirt,44.99,Sky,XL,Cotton,Long,
OXF-009,Oxford Shirt,44.99,Sky,XXL,Cotton,Long,
OXF-010,Oxford Shirt,44.99,Pink,S,Cotton,Long,
OXF-011,Oxford Shirt,44.99,Pink,M,Cotton,Long,
OXF-012,Oxford Shirt,44.99,Pink,L,Cotton,Long,
OXF-013,Oxford Shirt,44.99,Pink,XL,Cotton,Long,
OXF-014,Oxford Shirt,44.99,Pink,XXL,Cotton,Long,
OXF-015,Oxford Shirt,44.99,Navy,S,Cotton,Long,
OXF-016,Oxford Shirt,44.99,Navy,M,Cotton,Long,
OXF-017,Oxford Shirt,44.99,Navy,L,Cotton,Long,
OXF-018,Oxford Shirt,44.99,Navy,XL,Cotton,Long,
OXF-019,Oxford Shirt,44.99,SKY,L,Cotton,Long,
RES-001,Resort Shirt,51.99,Sand,S,Linen,Short,
RES-002,Resort Shirt,51.99,Sand,M,Linen,Short,
RES-003,Resort Shirt,51.99,Sand,L,Linen,Short,
RES-004,Resort Shirt,51.99,Sand,XL,Linen,Short,
RES-005,Resort Shirt,51.99,Sage,S,Linen,Short,
RES-006,Resort Shirt,51.99,Sage,M,Linen,Short,
RES-007,Resort Shirt,51.99,Sage,L,Linen,Short,
RES-008,Resort Shirt,51.99,Sage,XL,Linen,Short,
RES-009,Resort Shirt,51.99,White,S,Linen,Short,
RES-010,Resort Shirt,51.99,White,M,Linen,Short,
RES-011,Resort Shirt,51.99,White,L,Linen,Short,
RES-012,Resort Shirt,51.99,White,XL,Linen,Short,
RES-013,Resort Shirt,78.99,Emerald,XS,Silk,Long,
RES-014,Resort Shirt,78.99,Emerald,S,Silk,Long,
RES-015,Resort Shirt,78.99,Emerald,M,Silk,Long,
RES-016,Resort Shirt,78.99,Ivory,XS,Silk,Long,
RES-017,Resort Shirt,78.99,Ivory,S,Silk,Long,
RES-018,Resort Shirt,78.99,Ivory,M,Silk,Long,
RES-019,Resort Shirt,78.99,Plum,XS,Silk,Long,
RES-020,Resort Shirt,78.99,Plum,S,Silk,Long,
RES-021,Resort Shirt,78.99,Plum,M,Silk,Long,
POL-001,Pique Polo,31.99,White,XS,Cotton,Short,
POL-002,Pique Polo,31.99,White,XS,Merino,Short,
POL-003,Pique Polo,31.99,White,S,Merino,Short,
POL-004,Pique Polo,31.99,White,M,Cotton,Short,
POL-005,Pique Polo,31.99,White,M,Merino,Short,
POL-006,Pique Polo,31.99,White,L,Cotton,Short,
POL-007,Pique Polo,31.99,White,XL,Cotton,Short,
POL-008,Pique Polo,31.99,White,XL,Merino,Short,
POL-009,Pique Polo,31.99,White,XXL,Cotton,Short,
POL-010,Pique Polo,31.99,White,XXL,Merino,Short,
POL-011,Pique Polo,31.99,Black,XS,Cotton,Short,
POL-012,Pique Polo,31.99,Black,XS,Merino,Short,
POL-013,Pique Polo,31.99,Black,S,Cotton,Short,
POL-014,Pique Polo,31.99,Black,S,Merino,Short,
POL-015,Pique Polo,31.99,Black,M,Cotton,Short,
POL-016,Pique Polo,31.99,Black,M,Merino,Short,
POL-017,Pique Polo,31.99,Black,L,Cotton,Short,
POL-018,Pique Polo,31.99,Black,L,Merino,Short,
POL-019,Pique Polo,31.99,Black,XL,Cotton,Short,
POL-020,Pique Polo,31.99,Black,XL,Merino,Short,
POL-021,Pique Polo,31.99,Black,XXL,Merino,Short,
POL-022,Pique Polo,31.99,Navy,XS,Cotton,Short,
POL-023,Pique Polo,31.99,Navy,XS,Merino,Short,
POL-024,Pique Polo,31.99,Navy,S,Cotton,Short,
POL-025,Pique Polo,31.99,Navy,S,Merino,Short,
POL-026,Pique Polo,31.99,Navy,M,Merino,Short,
POL-027,Pique Polo,31.99,Navy,L,Cotton,Short,
POL-028,Pique Polo,31.99,Navy,L,Merino,Short,
POL-029,Pique Polo,31.99,Navy,XL,Cotton,Short,
POL-030,Pique Polo,31.99,Navy,XL,Merino,Short,
POL-031,Pique Polo,31.99,Navy,XXL,Cotton,Short,
POL-032,Pique Polo,31.99,Forest,XS,Cotton,Short,
POL-033,Pique Polo,31.99,Forest,S,Cotton,Short,
POL-034,Pique Polo,31.99,Forest,S,Merino,Short,
POL-035,Pique Polo,31.99,Forest,M,Cotton,Short,
POL-036,Pique Polo,31.99,Forest,M,Merino,Short,
POL-037,Pique Polo,31.99,Forest,L,Cotton,Short,
POL-038,Pique Polo,31.99,Forest,L,Merino,Short,
POL-039,Pique Polo,31.99,Forest,XL,Cotton,Short,
POL-040,Pique Polo,31.99,Forest,XL,Merino,Short,
POL-041,Pique Polo,31.99,Forest,XXL,Merino,Short,
POL-042,Pique Polo,31.99,Burgundy,XS,Cotton,Short,
POL-043,Pique Polo,31.99,Burgundy,XS,Merino,Short,
POL-044,Pique Polo,31.99,Burgundy,S,Cotton,Short,
POL-045,Pique Polo,31.99,Burgundy,M,Cotton,Short,
POL-046,Pique Polo,31.99,Burgundy,M,Merino,Short,
POL-047,Pique Polo,31.99,Burgundy,L,Cotton,Short,
POL-048,Pique Polo,31.99,Burgundy,L,Merino,Short,
POL-049,Pique Polo,31.99,Burgundy,XL,Cotton,Short,
POL-050,Pique Polo,31.99,Burgundy,XL,Merino,Short,
POL-051,Pique Polo,31.99,Burgundy,XXL,Cotton,Short,
POL-052,Pique Polo,31.99,Burgundy,XXL,Merino,Short,
POL-053,Pique Polo,31.99,Sky,XS,Cotton,Short,
POL-054,Pique Polo,31.99,Sky,XS,Merino,Short,
POL-055,Pique Polo,31.99,Sky,S,Cotton,Short,
POL-056,Pique Polo,31.99,Sky,S,Merino,Short,
POL-057,Pique Polo,31.99,Sky,M,Cotton,Short,
POL-058,Pique Polo,31.99,Sky,M,Merino,Short,
POL-059,Pique Polo,31.99,Sky,L,Merino,Short,
POL-060,Pique Polo,31.99,Sky,XL,Cotton,Short,
POL-061,Pique Polo,31.99,Sky,XL,Merino,Short,
POL-062,Pique Polo,31.99,Sky,XXL,Cotton,Short,
POL-063,Pique Polo,31.99,Sky,XXL,Merino,Short,
FLA-001,Flannel Shirt,48.99,Red Check,S,Cotton,Long,
FLA-002,Flannel Shirt,48.99,Red Check,S,Wool,Long,
FLA-003,Flannel Shirt,48.99,Red Check,M,Cotton,Long,
FLA-004,Flannel Shirt,48.99,Red Check,M,Wool,Long,
FLA-005,Flannel Shirt,48.99,Red Check,L,Cotton,Long,
FLA-006,Flannel Shirt,48.99,Red Check,L,Wool,Long,
FLA-007,Flannel Shirt,48.99,Red Check,XL,Wool,Long,
FLA-008,Flannel Shirt,48.99,Red Check,XXL,Cotton,Long,
FLA-009,Flannel Shirt,48.99,Red Check,XXL,Wool,Long,
FLA-010,Flannel Shirt,48.99,Green Check,S,Cotton,Long,
FLA-011,Flannel Shirt,48.99,Green Check,S,Wool,Long,
FLA-012,Flannel Shirt,48.99,Green Check,M,Cotton,Long,
FLA-013,Flannel Shirt,48.99,Green Check,L,Cotton,Long,
FLA-014,Flannel Shirt,48.99,Green Check,L,Wool,Long,
FLA-015,Flannel Shirt,48.99,Green Check,XL,Wool,Long,
FLA-016,Flannel Shirt,48.99,Green Check,XXL,Cotton,Long,
FLA-017,Flannel Shirt,48.99,Green Check,XXL,Wool,Long,
FLA-018,Flannel Shirt,48.99,Blue Check,S,Cotton,Long,
FLA-019,Flannel Shirt,48.99,Blue Check,S,Wool,Long,
FLA-020,Flannel Shirt,48.99,Blue Check,M,Cotton,Long,
FLA-021,Flannel Shirt,48.99,Blue Check,M,Wool,Long,
FLA-022,Flannel Shirt,48.99,Blue Check,L,Cotton,Long,
FLA-023,Flannel Shirt,48.99,Blue Check,L,Wool,Long,
FLA-024,Flannel Shirt,48.99,Blue Check,XL,Cotton,Long,
FLA-025,Flannel Shirt,48.99,Blue Check,XL,Wool,Long,
FLA-026,Flannel Shirt,48.99,Blue Check,XXL,Cotton,Long,
FLA-027,Flannel Shirt,48.99,Blue Check,XXL,Wool,Long,
FLA-028,Flannel Shirt,48.99,Grey Check,S,Cotton,Long,
FLA-029,Flannel Shirt,48.99,Grey Check,S,Wool,Long,
FLA-030,Flannel Shirt,48.99,Grey Check,M,Cotton,Long,
FLA-031,Flannel Shirt,48.99,Grey Check,M,Wool,Long,
FLA-032,Flannel Shirt,48.99,Grey Check,L,Cotton,Long,
FLA-033,Flannel Shirt,48.99,Grey Check,L,Wool,Long,
FLA-034,Flannel Shirt,48.99,Grey Check,XL,Cotton,Long,
FLA-035,Flannel Shirt,48.99,Grey Check,XL,Wool,Long,
FLA-036,Flannel Shirt,48.99,Grey Check,XXL,Cotton,Long,
FLA-037,Flannel Shirt,48.99,Grey Check,XXL,Wool,Long,
HEN-001,Henley Shirt,27.99,Oat,XS,Cotton,Short,
HEN-002,Henley Shirt,27.99,Oat,XS,Cotton,Long,
HEN-003,Henley Shirt,27.99,Oat,S,Cotton,Short,
HEN-004,Henley Shirt,27.99,Oat,S,Cotton,Long,
HEN-005,Henley Shirt,27.99,Oat,M,Cotton,Short,
HEN-006,Henley Shirt,27.99,Oat,M,Cotton,Long,
HEN-007,Henley Shirt,27.99,Oat,L,Cotton,Short,
HEN-008,Henley Shirt,27.99,Oat,L,Cotton,Long,
HEN-009,Henley Shirt,27.99,Oat,XL,Cotton,Short,
HEN-010,Henley Shirt,27.99,Oat,XL,Cotton,Long,
HEN-011,Henley Shirt,27.99,Oat,XXL,Cotton,Short,
HEN-012,Henley Shirt,27.99,Oat,XXL,Cotton,Long,
HEN-013,Henley Shirt,27.99,Charcoal,XS,Cotton,Short,
HEN-014,Henley Shirt,27.99,Charcoal,XS,Cotton,Long,
HEN-015,Henley Shirt,27.99,Charcoal,S,Cotton,Short,
HEN-016,Henley Shirt,27.99,Charcoal,S,Cotton,Long,
HEN-017,Henley Shirt,27.99,Charcoal,M,Cotton,Short,
HEN-018,Henley Shirt,27.99,Charcoal,M,Cotton,Long,
HEN-019,Henley Shirt,27.99,Charcoal,L,Cotton,Short,
HEN-020,Henley Shirt,27.99,Charcoal,L,Cotton,Long,
HEN-021,Henley Shirt,27.99,Charcoal,XL,Cotton,Short,
HEN-022,Henley Shirt,27.99,Charcoal,XL,Cotton,Long,
HEN-023,Henley Shirt,27.99,Charcoal,XXL,Cotton,Short,
HEN-024,Henley Shirt,27.99,Charcoal,XXL,Cotton,Long,
HEN-025,Henley Shirt,27.99,Navy,XS,Cotton,Short,
HEN-026,Henley Shirt,27.99,Navy,XS,Cotton,Long,
HEN-027,Henley Shirt,27.99,Navy,S,Cotton,Short,
HEN-028,Henley Shirt,27.99,Navy,S,Cotton,Long,
HEN-029,Henley Shirt,27.99,Navy,M,Cotton,Short,
HEN-030,Henley Shirt,27.99,Navy,M,Cotton,Long,
HEN-031,Henley Shirt,27.99,Navy,L,Cotton,Short,
HEN-032,Henley Shirt,27.99,Navy,L,Cotton,Long,
HEN-033,Henley Shirt,27.99,Navy,XL,Cotton,Short,
HEN-034,Henley Shirt,27.99,Navy,XL,Cotton,Long,
HEN-035,Henley Shirt,27.99,Navy,XXL,Cotton,Short,
HEN-036,Henley Shirt,27.99,Navy,XXL,Cotton,Long,
HEN-037,Henley Shirt,27.99,Rust,XS,Cotton,Short,
HEN-038,Henley Shirt,27.99,Rust,XS,Cotton,Long,
HEN-039,Henley Shirt,27.99,Rust,S,Cotton,Short,
HEN-040,Henley Shirt,27.99,Rust,S,Cotton,Long,
HEN-041,Henley Shirt,27.99,Rust,M,Cotton,Short,
HEN-042,Henley Shirt,27.99,Rust,M,Cotton,Long,
HEN-043,Henley Shirt,27.99,Rust,L,Cotton,Short,
HEN-044,Henley Shirt,27.99,Rust,L,Cotton,Long,
HEN-045,Henley Shirt,27.99,Rust,XL,Cotton,Short,
HEN-046,Henley Shirt,27.99,Rust,XL,Cotton,Long,
HEN-047,Henley Shirt,27.99,Rust,XXL,Cotton,Short,
HEN-048,Henley Shirt,27.99,Rust,XXL,Cotton,Long,
FRY-001,Frying Pan,30.99,Black,20 cm,Aluminum,,Glass lid
FRY-002,Frying Pan,29.99,Black,24 cm,Aluminum,,No lid
FRY-003,Frying Pan,35.99,Black,24 cm,Aluminum,,Glass lid
FRY-004,Frying Pan,34.99,Black,28 cm,Aluminum,,No lid
FRY-005,Frying Pan,40.99,Black,28 cm,Aluminum,,Glass lid
FRY-006,Frying Pan,39.99,Black,32 cm,Aluminum,,No lid
FRY-007,Frying Pan,45.99,Black,32 cm,Aluminum,,Glass lid
FRY-008,Frying Pan,24.99,Cream,20 cm,Aluminum,,No lid
FRY-009,Frying Pan,30.99,Cream,20 cm,Aluminum,,Glass lid
FRY-010,Frying Pan,29.99,Cream,24 cm,Aluminum,,No lid
FRY-011,Frying Pan,35.99,Cream,24 cm,Aluminum,,Glass lid
FRY-012,Frying Pan,34.99,Cream,28 cm,Aluminum,,No lid
FRY-013,Frying Pan,40.99,Cream,28 cm,Aluminum,,Glass lid
FRY-014,Frying Pan,39.99,Cream,32 cm,Aluminum,,No lid
FRY-015,Frying Pan,45.99,Cream,32 cm,Aluminum,,Glass lid
FRY-016,Frying Pan,24.99,Red,20 cm,Aluminum,,No lid
FRY-017,Frying Pan,30.99,Red,20 cm,Aluminum,,Glass lid
FRY-018,Frying Pan,29.99,Red,24 cm,Aluminum,,No lid
FRY-019,Frying Pan,35.99,Red,24 cm,Aluminum,,Glass lid
FRY-020,Frying Pan,40.99,Red,28 cm,Aluminum,,Glass lid
FRY-021,Frying Pan,39.99,Red,32 cm,Aluminum,,No lid
FRY-022,Frying Pan,45.99,Red,32 cm,Aluminum,,Glass lid
FRY-023,Frying Pan,39.99,Silver,20 cm,Stainless Steel,,No lid
FRY-024,Frying Pan,45.99,Silver,20 cm,Stainless Steel,,Glass lid
FRY-025,Frying Pan,44.99,Silver,24 cm,Stainless Steel,,No lid
FRY-026,Frying Pan,50.99,Silver,24 cm,Stainless Steel,,Glass lid
FRY-027,Frying Pan,49.99,Silver,28 cm,Stainless Steel,,No lid
FRY-028,Frying Pan,55.99,Silver,28 cm,Stainless Steel,,Glass lid
SAU-001,Saucepan,29.99,Silver,14 cm,Stainless Steel,,No lid
SAU-002,Saucepan,35.99,Silver,14 cm,Stainless Steel,,Glass lid
SAU-003,Saucepan,34.99,Silver,16 cm,Stainless Steel,,No lid
SAU-004,Saucepan,40.99,Silver,16 cm,Stainless Steel,,Glass lid
SAU-005,Saucepan,39.99,Silver,18 cm,Stainless Steel,,No lid
SAU-006,Saucepan,45.99,Silver,18 cm,Stainless Steel,,Glass lid
SAU-007,Saucepan,44.99,Silver,20 cm,Stainless Steel,,No lid
SAU-008,Saucepan,50.99,Silver,20 cm,Stainless Steel,,Glass lid
SAU-009,Saucepan,29.99,Copper,14 cm,Stainless Steel,,No lid
SAU-010,Saucepan,35.99,Copper,14 cm,Stainless Steel,,Glass lid
SAU-011,Saucepan,34.99,Copper,16 cm,Stainless Steel,,No lid
SAU-012,Saucepan,40.99,Copper,16 cm,Stainless Steel,,Glass lid
SAU-013,Saucepan,39.99,Copper,18 cm,Stainless Steel,,No lid
SAU-014,Saucepan,45.99,Copper,18 cm,Stainless Steel,,Glass lid
SAU-015,Saucepan,44.99,Copper,20 cm,Stainless Steel,,No lid
SAU-016,Saucepan,50.99,Copper,20 cm,Stainless Steel,,Glass lid
SAU-017,Saucepan,40.99,SILVER,16 cm,Stainless Steel,,Glass lid
CAS-001,Casserole Pan,69.99,Flame,22 cm,Cast Iron,,
CAS-002,Casserole Pan,69.99,Flame,22 cm,Stoneware,,
CAS-003,Casserole Pan,74.99,Flame,24 cm,Cast Iron,,
CAS-004,Casserole Pan,74.99,Flame,24 cm,Stoneware,,
CAS-005,Casserole Pan,79.99,Flame,26 cm,Cast Iron,,
CAS-006,Casserole Pan,79.99,Flame,26 cm,Stoneware,,
CAS-007,Casserole Pan,84.99,Flame,28 cm,Cast Iron,,
CAS-008,Casserole Pan,84.99,Flame,28 cm,Stoneware,,
CAS-009,Casserole Pan,89.99,Flame,30 cm,Cast Iron,,
CAS-010,Casserole Pan,89.99,Flame,30 cm,Stoneware,,
CAS-011,Casserole Pan,69.99,Cream,22 cm,Stoneware,,
CAS-012,Casserole Pan,74.99,Cream,24 cm,Stoneware,,
CAS-013,Casserole Pan,79.99,Cream,26 cm,Cast Iron,,
CAS-014,Casserole Pan,79.99,Cream,26 cm,Stoneware,,
CAS-015,Casserole Pan,89.99,Cream,30 cm,Cast Iron,,
CAS-016,Casserole Pan,89.99,Cream,30 cm,Stoneware,,
CAS-017,Casserole Pan,69.99,Teal,22 cm,Cast Iron,,
CAS-018,Casserole Pan,69.99,Teal,22 cm,Stoneware,,
CAS-019,Casserole Pan,74.99,Teal,24 cm,Cast Iron,,
CAS-020,Casserole Pan,74.99,Teal,24 cm,Stoneware,,
CAS-021,Casserole Pan,79.99,Teal,26 cm,Cast Iron,,
CAS-022,Casserole Pan,79.99,Teal,26 cm,Stoneware,,
CAS-023,Casserole Pan,84.99,Teal,28 cm,Cast Iron,,
CAS-024,Casserole Pan,84.99,Teal,28 cm,Stoneware,,
CAS-025,Casserole Pan,89.99,Teal,30 cm,Cast Iron,,
CAS-026,Casserole Pan,89.99,Teal,30 cm,Stoneware,,
CAS-027,Casserole Pan,69.99,Black,22 cm,Cast Iron,,
CAS-028,Casserole Pan,69.99,Black,22 cm,Stoneware,,
CAS-029,Casserole Pan,74.99,Black,24 cm,Cast Iron,,
CAS-030,Casserole Pan,74.99,Black,24 cm,Stoneware,,
CAS-031,Casserole Pan,79.99,Black,26 cm,Cast Iron,,
CAS-032,Casserole Pan,79.99,Black,26 cm,Stoneware,,
CAS-033,Casserole Pan,84.99,Black,28 cm,Cast Iron,,
CAS-034,Casserole Pan,84.99,Black,28 cm,Stoneware,,
CAS-035,Casserole Pan,89.99,Black,30 cm,Cast Iron,,
CAS-036,Casserole Pan,89.99,Black,30 cm,Stoneware,,
CAS-037,Casserole Pan,69.99,Cherry,22 cm,Cast Iron,,
CAS-038,Casserole Pan,69.99,Cherry,22 cm,Stoneware,,
CAS-039,Casserole Pan,74.99,Cherry,24 cm,Cast Iron,,
CAS-040,Casserole Pan,74.99,Cherry,24 cm,Stoneware,,
CAS-041,Casserole Pan,79.99,Cherry,26 cm,Cast Iron,,
CAS-042,Casserole Pan,79.99,Cherry,26 cm,Stoneware,,
CAS-043,Casserole Pan,84.99,Cherry,28 cm,Cast Iron,,
CAS-044,Casserole Pan,84.99,Cherry,28 cm,Stoneware,,
CAS-045,Casserole Pan,89.99,Cherry,30 cm,Cast Iron,,
CAS-046,Casserole Pan,89.99,Cherry,30 cm,Stoneware,,
CAS-047,Casserole Pan,69.99,Cobalt,22 cm,Cast Iron,,
CAS-048,Casserole Pan,74.99,Cobalt,24 cm,Cast Iron,,
CAS-049,Casserole Pan,74.99,Cobalt,24 cm,Stoneware,,
CAS-050,Casserole Pan,79.99,Cobalt,26 cm,Cast Iron,,
CAS-051,Casserole Pan,79.99,Cobalt,26 cm,Stoneware,,
CAS-052,Casserole Pan,84.99,Cobalt,28 cm,Cast Iron,,
CAS-053,Casserole Pan,84.99,Cobalt,28 cm,Stoneware,,
CAS-054,Casserole Pan,89.99,Cobalt,30 cm,Cast Iron,,
CAS-055,Casserole Pan,89.99,Cobalt,30 cm,Stoneware,,
SKI-001,Skillet,21.99,Black,16 cm,Cast Iron,,
SKI-002,Skillet,21.99,Black,16 cm,Carbon Steel,,
SKI-003,Skillet,26.99,Black,20 cm,Cast Iron,,
SKI-004,Skillet,26.99,Black,20 cm,Carbon Steel,,
SKI-005,Skillet,31.99,Black,26 cm,Cast Iron,,
SKI-006,Skillet,31.99,Black,26 cm,Carbon Steel,,
SKI-007,Skillet,36.99,Black,30 cm,Cast Iron,,
SKI-008,Skillet,36.99,Black,30 cm,Carbon Steel,,
WOK-001,Wok,34.99,Black,28 cm,Carbon Steel,,No lid
WOK-002,Wok,40.99,Black,28 cm,Carbon Steel,,Glass lid
WOK-003,Wok,39.99,Black,30 cm,Carbon Steel,,No lid
WOK-004,Wok,45.99,Black,30 cm,Carbon Steel,,Glass lid
WOK-005,Wok,44.99,Black,36 cm,Carbon Steel,,No lid
WOK-006,Wok,50.99,Black,36 cm,Carbon Steel,,Glass lid
WOK-007,Wok,34.99,Silver,28 cm,Carbon Steel,,No lid
WOK-008,Wok,40.99,Silver,28 cm,Carbon Steel,,Glass lid
WOK-009,Wok,39.99,Silver,30 cm,Carbon Steel,,No lid
WOK-010,Wok,45.99,Silver,30 cm,Carbon Steel,,Glass lid
WOK-011,Wok,44.99,Silver,36 cm,Carbon Steel,,No lid
WOK-012,Wok,50.99,Silver,36 cm,Carbon Steel,,Glass lid
WOK-013,Wok,39.99,BLACK,30 cm,Carbon Steel,,No lid
GRI-001,Grill Pan,37.99,Black,24 cm,Cast Iron,,
GRI-002,Grill Pan,37.99,Black,24 cm,Aluminum,,
GRI-003,Grill Pan,42.99,Black,26 cm,Cast Iron,,
GRI-004,Grill Pan,42.99,Black,26 cm,Aluminum,,
GRI-005,Grill Pan,47.99,Black,28 cm,Cast Iron,,
GRI-006,Grill Pan,47.99,Black,28 cm,Aluminum,,
GRI-007,Grill Pan,37.99,Cherry,24 cm,Cast Iron,,
GRI-008,Grill Pan,37.99,Cherry,24 cm,Aluminum,,
GRI-009,Grill Pan,42.99,Cherry,26 cm,Cast Iron,,
GRI-010,Grill Pan,42.99,Cherry,26 cm,Aluminum,,
GRI-011,Grill Pan,47.99,Cherry,28 cm,Cast Iron,,
GRI-012,Grill Pan,47.99,Cherry,28 cm,Aluminum,,
CRE-001,Crepe Pan,23.99,Black,26 cm,Carbon Steel,,
