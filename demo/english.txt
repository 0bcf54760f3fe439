Abingdon
Alnwick
Amersham
Ashford
Aylesbury
Banbury
Barnsley
Bedford
Beverley
Bradford
Bridgwater
Buxton
Camborne
Chelmsford
Cheltenham
Chesterfield
Cirencester
Darlington
Doncaster
Dorchester
Dudley
Falmouth
Farnham
Glastonbury
Grantham
Halifax
Harrogate
Hexham
Huntingdon
Ilkley
Kendal
Keswick
Lancaster
Ludlow
Malvern
Marlborough
Newbury
Norwich
Oakham
Penrith
Reading
Richmond
Salisbury
Shrewsbury
Stafford
Taunton
Tiverton
Warwick
Whitby
Windsor
