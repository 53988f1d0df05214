ignore .git/
src/
  {dir**}/
    __init__.py
    {unit}.py except __init__.py
tests/
  {dir**}/
    test_{unit}.py
docs/
**/
  *.pem any forbidden
